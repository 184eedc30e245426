// Totals, cursors and affected products.
import server/scenarios
import ./fixtures { original_hub, rows, send, send_all, with_two_products }

with scenarios

// ## Totals

test "totals add up a shared part, as of the build date" {
  with_two_products(() => {
    send_all("ann", ["BEGIN 2027-03-01", "SET hub 10 screw 6", "COMMIT"])
    expect send("bo", "TOTALS bike 2026-12-31") == "OK 0"
    expect send("bo", "TOTALS bike 2027-02-28") == rows(["bolt 13", "hub 2", "spoke 64", "wheel 2"])
    expect send("bo", "TOTALS bike 2027-03-01 10")
      == rows(["bolt 50", "hub 20", "screw 120", "spoke 640", "wheel 20"])
    expect send("bo", "TOTALS car 2027-03-01") == "ERR no_part car"
  })
}

test "a draft with a cycle has no totals" {
  with_two_products(() => {
    send_all("ann", ["BEGIN 2027-03-01", "SET hub 20 wheel 1"])
    expect send("ann", "TOTALS bike 2027-04-01") == "ERR cycle 2027-04-01 wheel hub"
  })
}

// ## Cursors

test "an expansion multiplies quantities down each path" {
  with_two_products(() => {
    expect send("ann", "EXPAND bike 2027-01-01 10") == "OK 1"
    expect send("ann", "NEXT 1 2") == rows(["1 10 wheel 2 20 branch", "2 10 hub 1 20 branch"])
    expect send("ann", "NEXT 1")
      == rows(["3 10 bolt 4 80 leaf", "2 20 spoke 32 640 leaf", "1 20 bolt 5 50 leaf"])
    expect send("ann", "NEXT 1") == "OK 0"
  })
}

test "a where-used cursor climbs every path" {
  with_two_products(() => {
    expect send("ann", "USED bolt 2027-01-01") == "OK 1"
    expect send("ann", "NEXT 1") == rows([
      "1 20 bike 5 5 leaf",
      "1 10 hub 4 4 branch",
      "2 10 wheel 1 4 branch",
      "3 10 bike 2 8 leaf",
      "3 10 trike 3 12 leaf",
    ])
  })
}

test "a skip leaves out one branch, even if it's sent twice" {
  with_two_products(() => {
    (rows_read, skip, rest) = each(
      (1, "SKIP 1", rows(["1 20 bolt 5 5 leaf"])),
      (2, "SKIP 1", rows(["2 20 spoke 32 64 leaf", "1 20 bolt 5 5 leaf"])),
      (3, "SKIP 1", rows(["2 20 spoke 32 64 leaf", "1 20 bolt 5 5 leaf"])),
      (3, "SKIP 1 1", rows(["1 20 bolt 5 5 leaf"])),
    )
    send_all("ann", ["EXPAND bike 2027-01-01", "NEXT 1 {rows_read}", skip, skip])
    expect send("ann", "SKIP 1 4") == "ERR bad level"
    expect send("ann", "NEXT 1") == rest
  })
}

test "a cursor doesn't see a change that's committed while it's open" {
  with_two_products(() => {
    send_all("ann", ["EXPAND bike 2027-06-01", "NEXT 1 1"])
    send_all(each("ann", "bo"), ["BEGIN 2027-03-01", "REPLACE bolt screw", "COMMIT"])
    expect send("ann", "NEXT 1 2") == rows(["2 10 hub 1 2 branch", "3 10 bolt 4 8 leaf"])
  })
}

test "a cursor in a session shows the draft as it was, and stops at a cycle" {
  with_two_products(() => {
    send_all("ann", ["BEGIN 2027-03-01", "SET hub 10 wheel 1", "EXPAND wheel 2027-03-01"])
    send_all("ann", ["CLEAR hub 10", "ABORT"])
    expect send("ann", "NEXT 1")
      == rows(["1 10 hub 1 1 branch", "2 10 wheel 1 1 cycle", "1 20 spoke 32 32 leaf"])
  })
}

test "each cursor keeps the draft as it was, however many edits come before and after it" {
  with_two_products(() => {
    send_all("ann", ["BEGIN 2027-03-01"])
    sizes = [150, 300, 301, 600]
    for size in sizes {
      edits = List.filled_by(size, n => "SET spoke {n + 1} screw {size}")
      expect not send("ann", "{edits.join("\n")}\nEXPAND spoke 2027-03-01").contains("ERR")
    }

    send_all("ann", ["REPLACE screw bolt", "COMMIT"])
    for at, size in sizes {
      listed = List.filled_by(size, n => "1 {n + 1} screw {size} {size} leaf")
      expect send("ann", "NEXT {at + 1} 1000") == "OK {size}\n{listed.join("\n")}"
    }
  })
}

test "a connection has its own cursors, and only so many" {
  with_two_products(() => {
    expect send("ann", "USED nut 2027-01-01") == "ERR no_part nut"
    for id in 1..=16 { expect send("ann", "USED bolt 2027-01-01") == "OK {id}" }
    expect send("ann", "USED bolt 2027-01-01") == "ERR full cursors"
    expect send("ann", "NEXT 1 {each(0, 1001)}") == "ERR bad rows"
    expect send("bo", "NEXT 1") == "ERR no_cursor"

    expect send("ann", "CLOSE 1\nCLOSE 1") == "OK\nERR no_cursor"
    expect send("ann", "USED bolt 2027-01-01") == "OK 17"
  })
}

test "a quantity that's too large is reported, and never shown wrong" {
  with_two_products(() => {
    send_all("ann", ["BEGIN 2027-01-01"])
    for line in ["trike 10 wheel", "wheel 10 hub", "hub 10 bolt", "bolt 10 screw"] {
      send_all("ann", ["SET {line} 1000000000"])
    }

    expect send("ann", "TOTALS trike 2027-01-01 171") == "ERR overflow"
    expect send("ann", "TOTALS trike 2027-01-01 170").contains("\nscrew 170{"0".repeat(36)}\n")
    send_all("ann", ["EXPAND trike 2027-01-01 171", "NEXT 1 3"])
    expect send("ann", "NEXT 1")
      == rows(["4 10 screw 1000000000 overflow leaf", "2 20 spoke 32 5472000000000 leaf"])
  })
}

// ## Affected products

test "CHECK saves nothing, and COMMIT names the products that are affected by then" {
  with_two_products(() => {
    send_all("ann", ["BEGIN 2027-03-01", "SET hub 10 screw 4"])
    expect send("ann", "CHECK") == rows(["bike 2027-03-01", "trike 2027-03-01"])
    expect send("bo", "LINES hub") == original_hub

    send_all("bo", ["ADD cart product", "BEGIN 2030-01-01", "SET cart 10 wheel 4", "COMMIT"])
    expect send("ann", "COMMIT") == rows(["bike 2027-03-01", "cart 2030-01-01", "trike 2027-03-01"])
  })
}

test "a product isn't affected unless its whole path is in effect on one day" {
  with_two_products(() => {
    send_all("ann", ["BEGIN 2027-06-01", "CLEAR trike 10", "SET hub 20 screw 1", "COMMIT"])
    expect send("ann", "PRODUCTS screw 2027-01-01") == rows(["bike 2027-06-01"])
    expect send("ann", "PRODUCTS screw 2027-01-01 2027-05-31") == "OK 0"
  })
}

test "a product inside another is affected, and so is the outer one" {
  with_two_products(() => {
    send_all("ann", ["MARK wheel product", "BEGIN 2027-03-01", "SET wheel 20 spoke 36"])
    expect send("ann", "COMMIT")
      == rows(["bike 2027-03-01", "trike 2027-03-01", "wheel 2027-03-01"])
  })
}

test "an edit that's undone affects nothing" {
  with_two_products(() => {
    send_all("ann", ["BEGIN 2027-03-01", "CLEAR hub 10", "SET hub 10 bolt 4"])
    expect send("ann", "COMMIT") == "OK 0"
  })
}
