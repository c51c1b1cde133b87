form,yield_percent,made_from
headless,65,whole
peeled,52,headless
cooked,44.5,peeled
