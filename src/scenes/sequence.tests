// Recording, comparing, listing and withdrawing what lies above what.
import server/scenarios
import ./stage { record_all, send, send_together, with_server }

with scenarios

test "a comparison comes with its chain of evidence" {
  with_server(() => {
    record_all(["101 above 102", "103 cuts 101", "102 equals 205"])
    expect send("q compare 103 102") == "q: younger (2)\n#2 103 cuts 101\n#1 101 above 102"
    expect send("q compare 205 101") == "q: older (2)\n#1 101 above 102\n#3 102 equals 205"
    expect send("q compare 205 102") == "q: same (1)\n#3 102 equals 205"
    expect send("q compare 205 300") == "q: unknown (0)"
  })
}

test "a layer's own observations are listed, once each" {
  with_server(() => {
    record_all(["1 above 2", "2 above 3", "3 above 21", "2 equals 2"])
    expect send("q list 2") == "q: observations (3)\n#1 1 above 2\n#2 2 above 3\n#4 2 equals 2"
  })
}

test "a contradiction is refused with the chain that it contradicts" {
  with_server(() => {
    record_all(["101 above 102", "103 cuts 101"])
    expect send("a record 102 above 103") == "a: refused (2)\n#2 103 cuts 101\n#1 101 above 102"
    expect send("b record 102 cuts 102") == "b: refused (0)"
    expect send("q list").starts_with("q: observations (2)\n")
  })
}

test "when three tablets close a loop at once, just one is refused" {
  requests = List.filled_by(3, i => "t{i} record {i} above {(i + 1) % 3}")
  with_server(() => {
    replies = simulate(only: [], () => send_together(requests))

    expect replies.count(reply => reply.contains(": recorded #")) == 2
    expect replies.count(reply => reply.contains(": refused (2)\n")) == 1
  })
}

test "a withdrawal removes just the conclusions that had no other support" {
  with_server(() => {
    record_all(["a above b", "b above d", "a above c", "c above d"])
    expect send("w withdraw #1") == "w: withdrawn #1"
    expect send("q compare a b") == "q: unknown (0)"
    expect send("q compare a d") == "q: younger (2)\n#3 a above c\n#4 c above d"
    expect send("q list a") == "q: observations (1)\n#3 a above c"
    expect send("r record b above a") == "r: recorded #6"
  })
}

test "what two students saw stands until both withdraw it" {
  with_server(() => {
    record_all(["a equals b", "a equals b"])
    expect send("w1 withdraw 1") == "w1: withdrawn #1"
    expect send("w2 withdraw 1") == "w2: withdrawn #1"
    expect send("q compare a b") == "q: same (1)\n#2 a equals b"
    expect send("w3 withdraw 2") == "w3: withdrawn #2"
    expect send("q compare a b") == "q: unknown (0)"
  })
}

test "only an observation's number can be withdrawn" {
  with_server(() => {
    expect send("w1 withdraw 7") == "w1: missing #7"
    expect send("w2 withdraw -1").starts_with("w2: error usage ")
    expect send("w3 withdraw {"9".repeat(19)}").starts_with("w3: error usage ")
  })
}
