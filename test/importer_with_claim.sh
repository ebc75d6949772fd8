#!/bin/sh
# Releases README.md's examples with a claim of the importer's own.
set -eu
. test/importers/helpers.sh

# Adds a search by dates alone, which has the claim that's given, and prints how many it finds.
with_search_by_dates() {
  insert_before '  for priced in ' '  Console.print("{by_dates(payments).size}")'
  cat <<END

fn by_dates(payments: [Payment]) -> List<recurring.Series<Text>> {
  $1

  recurring.find(
    payments,
    payment => payment.payee,
    payment => payment.paid,
    [Cadence.months(1)],
    Rules { tolerance: 48h },
    as_of: on(6, 1),
  )
}
END
}

has_three='claim if succeeds { every series in result { series.members.size >= 3 } }'

blocks stet 1 | with_claim | releases 2 "$shop_line"
blocks stet 1 | with_claim | with_search_by_dates '' | releases 2 1 "$shop_line"
blocks stet 1 | with_search_by_dates "$has_three" | releases 1 "$shop_line"
blocks stet 2 | with_claim | releases 2 "$landlord_line"
