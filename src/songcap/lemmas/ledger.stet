// Why an account's batches add up to its edition's sales: each sale falls under just one of them.
part of ledger

proof fn counts_each_copy_once(account: Account, album: Album, edition: Edition, sales: [Sale]) {
  require account.settles(album, edition, sales)
  claim account.batches.sum(batch => batch.copies) == copies_of(sales, account.edition)

  sum_by_rows_or_columns(
    account.batches,
    sales,
    (batch, sale) => if falls_under(sale, album, account.edition, batch.rates) {
      sale.copies
    } else {
      0
    },
    batch => batch.copies,
    sale => if sale.edition == account.edition { sale.copies } else { 0 },
  )
}
