// Lemmas for the claims in ledger.stet.
part of ledger

proof fn earned_was_bought(receipt: Receipt, schemes: [Text], papers: Papers) {
  require receipt.is_backed_by(papers)

  spec earned = Scope.of(schemes).without(papers.notices).credit_in(receipt.lots)
  claim exact(earned, receipt.yield) <= receipt.bought_under(schemes, papers)
}
