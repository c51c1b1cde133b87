# What the scripts in this folder share. Each script starts in an empty folder of its own, with the
# built program in $PROGRAM, and these functions work on the books in the current folder.

fail() {
  echo "$*" >&2
  exit 1
}

header_of() {
  case $1 in
    schemes) echo scheme,lifetime ;;
    forms) echo form,yield_percent,made_from ;;
    certificates) echo farm,scheme,first_day,last_day,approved_kg ;;
    withdrawals) echo id,date,farm,scheme,first_day,last_day ;;
    deliveries) echo id,date,farm,harvested,form,kg ;;
    processing) echo id,date,from,to,input_kg,output_kg,scheme ;;
    sales) echo id,date,scheme,form,kg ;;
    orders) echo id,due,scheme,form,kg ;;
    returns) echo id,date,sale,kg ;;
    *) fail "there's no table $1" ;;
  esac
}

# start_tables TABLE... writes each one's file, with no rows.
start_tables() {
  for table in "$@"; do header_of "$table" > "$table.csv"; done
}

# Writes the files that all books need, with no rows.
start_books() {
  start_tables schemes forms certificates withdrawals deliveries processing sales
}

# add_rows TABLE ROW...
add_rows() {
  table=$1
  shift
  printf '%s\n' "$@" >> "$table.csv"
}

# Gives sales.csv the column that an order book needs, with every cell empty.
add_order_column() {
  awk '{ print $0 "," (NR == 1 ? "order" : "") }' sales.csv > sales.new
  mv sales.new sales.csv
}

# expect_exit CODE ARGUMENT... runs the program, and saves what it prints in the file out.
expect_exit() {
  expected_code=$1
  shift
  code=0
  "$PROGRAM" "$@" > out 2>&1 || code=$?
  [ "$code" = "$expected_code" ] ||
    fail "$*: expected exit code $expected_code, but got $code: $(head -n 20 out)"
}

# time_of CODE ARGUMENT... does the same, and prints its processor time in milliseconds.
time_of() (
  expect_exit "$@"
  times > times
  awk -F '[ms ]' 'NR == 2 { printf "%.0f", ($1 * 60 + $2) * 1000 }' times
)

# expect_line PATTERN looks in the file out for a line that matches an extended regular expression.
expect_line() {
  grep -qE -- "$1" out || fail "expected '$1', but got: $(head -n 20 out)"
}

# Checks that the balance in the file out has no debt, and no sale with too little credit.
expect_nothing_oversold() {
  if grep -E 'overdrawn|too little' out; then fail "something was oversold"; fi
}

# is_within MS PERCENT USUAL_MS
is_within() {
  [ "$1" -le $(($3 * $2 / 100)) ]
}
