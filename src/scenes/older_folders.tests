// What earlier builds saved still opens, counts and repeats.
import server/scenarios
import ./stage { read_on, restart_after_power_cut, send, with_older_folder }

with scenarios

// A data folder from a build that took any find, without the store's padding. No later build can
// write it again.
const false_dates = embed "../golden/false-dates/"

test "finds that were saved before their years were checked still stand, and repeat" {
  with_older_folder(false_dates, () => {
    slip = "1 holds coin from 3300"
    both = "2 holds coin from 330 and pot from 100"
    expect send("q list") == "q: observations (2)\n#1 {slip}\n#2 {both}"
    expect send("q date 1") == "q: not-before 3300 (1)\n#1 {slip}"
    expect send("q date 2") == "q: not-before 100 (1)\n#2 {both}"
    expect send("x record {slip}") == "x: recorded #1"
    expect send("y record {both}") == "y: recorded #2"
    expect send("z record {slip}").starts_with("z: error bad-year ")
    expect send("z record {both}").starts_with("z: error several-years ")
    expect send("z withdraw 1") == "z: withdrawn #1"

    restart_after_power_cut()
    expect send("x record {slip}") == "x: recorded #1"
    expect send("q date 1") == "q: unknown (0)"
  })
}

test "an older folder's find counts at the year that was saved, until it's withdrawn" {
  with_older_folder(false_dates, () => {
    refusal = "u: refused (1)\n#1 1 holds coin from 3300"
    expect send("u record 1 formed by 2100 per map") == refusal
    expect send("w withdraw 1") == "w: withdrawn #1"
    expect send("u record 1 formed by 2100 per map") == refusal
    expect send("v record 1 formed by 2100 per map") == "v: recorded #4"
  })
}

// The same folder, after the last build without `restore` had added #3 and #4, withdrawn all four,
// and added #9.
const withdrawn_folder = embed "../golden/withdrawn/"

test "what an older folder had withdrawn can be restored, even a find that wouldn't be taken now" {
  with_older_folder(withdrawn_folder, () => {
    expect send("r restore 1") == "r: refused (1)\n#9 1 formed by 2100 per map"
    expect send("w withdraw 9") == "w: withdrawn #9"
    for number in reverse 1..=4 {
      expect send("r{number} restore {number}") == "r{number}: restored #{number}"
    }

    restart_after_power_cut()
    expect send("w3 withdraw 3") == "w3: withdrawn #3"  // This is a late copy.
    expect read_on(send("q list"), "list") == [
      "#1 1 holds coin from 3300",
      "#2 2 holds coin from 330 and pot from 100",
      "#3 3 above 4",
      "#4 3 formed by 79 per Pliny",
    ]
    expect send("q date 1") == "q: not-before 3300 (1)\n#1 1 holds coin from 3300"
    expect send("q span 4") == "q: not-after 79 (2)\n#4 3 formed by 79 per Pliny\n#3 3 above 4"
    expect send("q@8.0 list") == "q@8.0: observations (0)"
    expect send("z record 1 holds coin from 3300").starts_with("z: error bad-year ")
  })
}

// A folder from the last build that took these two slips. It also refused `r record 2. above 1`.
const slips_folder = embed "../golden/slips/"

test "slips that were saved before they were checked still count, repeat, and can be restored" {
  with_older_folder(slips_folder, () => {
    stray = "1 above 2."
    both = "3 formed by 1900 per map and formed by 79 per Pliny"
    for round in 0..2 {
      expect send("x record {stray}") == "x: recorded #1"
      expect send("y record {both}") == "y: recorded #2"
      expect send("r record 2. above 1") == "r: refused (1)\n#1 {stray}"
      expect send("q1 compare 1 2.") == "q1: younger (1)\n#1 {stray}"
      expect send("q2 span 3") == "q2: not-after 1900 (1)\n#2 {both}"
      expect send("z record {stray}").starts_with("z: error bad-layer ")
      expect send("z record {both}").starts_with("z: error several-years ")

      for number in 1..=2 {
        tag = "{round}-{number}"
        expect send("v{tag} withdraw {number}") == "v{tag}: withdrawn #{number}"
        expect send("q list").starts_with("q: observations (1)\n")
        expect send("w{tag} restore {number}") == "w{tag}: restored #{number}"
      }

      restart_after_power_cut()
    }
  })
}
