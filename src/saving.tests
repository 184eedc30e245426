test "a commit is known to be missing only while every receipt since it began is kept" {
  var receipts: Receipts = store.Table()
  for receipt in 1..=10_001 { add_receipt(edit receipts, receipt) }
  expect commit_count(receipts) == 10_001 and receipts.size() == 10_000
  expect lacks_receipt(receipts, 0, commits_before: each(1, 10_001))
  expect not lacks_receipt(receipts, each(2, 10_001), commits_before: 1)
  expect not lacks_receipt(receipts, each(0, 1), commits_before: 0)
}
