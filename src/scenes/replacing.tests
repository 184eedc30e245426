// REPLACE, which swaps a part wherever it's used.
import server/scenarios
import ./fixtures { original_hub, rows, send, send_all, with_two_products }

with scenarios

test "a replacement reaches every use in its period, and keeps scheduled quantities" {
  with_two_products(() => {
    send_all("bo", ["BEGIN 2027-06-01", "SET hub 10 bolt 8", "COMMIT"])
    send_all("ann", ["BEGIN 2027-03-01 2027-12-31"])
    expect send("ann", "REPLACE bolt screw") == rows([
      "bike 20 bolt 5 2027-03-01 2027-12-31",
      "hub 10 bolt 4 2027-03-01 2027-05-31",
      "hub 10 bolt 8 2027-06-01 2027-12-31",
    ])

    send_all("ann", ["COMMIT"])
    expect send("bo", "LINES hub") == rows([
      "hub 10 bolt 4 2027-01-01 2027-02-28",
      "hub 10 screw 4 2027-03-01 2027-05-31",
      "hub 10 screw 8 2027-06-01 2027-12-31",
      "hub 10 bolt 8 2028-01-01 9999-12-31",
    ])
  })
}

test "a replacement is refused if someone has used the old part meanwhile" {
  with_two_products(() => {
    send_all("ann", ["BEGIN 2027-03-01", "REPLACE bolt screw"])
    send_all("bo", ["BEGIN 2029-01-01", "SET trike 20 bolt 7", "COMMIT"])
    expect send("ann", "COMMIT") == "ERR conflict trike 20 2029-01-01"
  })
}

test "a change can make an exception to its own replacement" {
  with_two_products(() => {
    send_all("ann", ["BEGIN 2027-03-01", "REPLACE bolt screw", "SET hub 10 bolt 4", "COMMIT"])
    expect send("ann", "LINES hub") == original_hub
  })
}

test "a replacement that a quota refuses partway leaves the draft as it was" {
  with_two_products(() => {
    fill_hub = List.filled_by(199, n => "DATES {2100 + n}-01-01\nSET hub 10 bolt {n + 10}")
    expect not send("ann", "BEGIN 2027-03-01\n{fill_hub.join("\n")}").contains("ERR")
    send_all("ann", ["DATES 2027-03-01"])
    expect send("ann", "REPLACE bolt screw") == "ERR full position"
    expect send("ann", "LINES bike 10") == rows(["bike 20 bolt 5 2027-01-01 9999-12-31"])
  })
}

test "a replacement that wouldn't fit partway is refused at once, and not by its commit" {
  with_two_products(() => {
    // The position is full. Splitting its first line takes an entry, and its last line frees one.
    fill_hub = List.filled_by(198, n => "DATES {2100 + n}-01-01\nSET hub 10 screw {n + 10}")
    expect not send("bo", "BEGIN 2027-03-01\n{fill_hub.join("\n")}").contains("ERR")
    send_all("bo", ["DATES 2400-01-01", "SET hub 10 bolt 207", "COMMIT"])

    send_all("ann", ["BEGIN 2027-03-01"])
    expect send("ann", "REPLACE bolt screw") == "ERR full position"
    expect send("ann", "SHOW") == "OK 0"
  })
}

test "a replacement can change every line of a position that's full" {
  with_two_products(() => {
    fill_hub = List.filled_by(199, n => "DATES {2100 + n}-01-01\nSET hub 10 bolt {n + 10}")
    expect not send("bo", "BEGIN 2027-03-01\n{fill_hub.join("\n")}\nCOMMIT").contains("ERR")
    original = send("bo", "LINES hub")

    send_all("ann", ["BEGIN 2027-01-01", "REPLACE bolt screw", "COMMIT"])
    expect send("bo", "LINES hub") == original.replace("bolt", "screw")
  })
}

test "a replacement needs two different parts that exist" {
  with_two_products(() => {
    send_all("ann", ["BEGIN 2027-03-01"])
    expect send("ann", "REPLACE blot screw") == "ERR no_part blot"
    expect send("ann", "REPLACE screw blot") == "ERR no_part blot"
    expect send("ann", "REPLACE bolt bolt") == "ERR usage REPLACE old-part new-part"
  })
}
