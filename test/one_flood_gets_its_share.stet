// Checks that one address's flood gets about what --share says, and no more, while every question
// from another address is answered.
import tasks
import ./flood_rig { flood }
import ./rig { busy_percent_during, save_site, Tablet }

// It begins once the flood has used up its share, and has to get an answer to every question.
fn ask_from_another_address() {
  tablet = Tablet.at("127.0.0.2")
  _ = tasks.sleep(3s)
  tags = List.filled_by(90, i => "q{i}")
  for tag in tags {
    tablet.send("{tag} compare 4999 5000")
    _ = tasks.sleep(100ms)
  }

  replies = tags.map(_ => tablet.receive())
  if not tags.all(tag => replies.any(reply => reply.starts_with("{tag}: younger (1)\n"))) {
    panic("the quiet tablet got a wrong answer")
  }
}

fn check_share(flags: List<Text>, percent: Int) {
  busy_percent = busy_percent_during(flags + ["--rate", "1000000000"], () => {
    _ = tasks.all(
      () => flood(Tablet(), "q date 0", :bursts_of(1), 12s),
      () => ask_from_another_address(),
    )
  })

  Log.line("a share of {percent}% kept the server {busy_percent}% busy")

  // The first burst adds a little. A share is counted by the clock, so a busy machine takes some
  // off.
  if not (percent * 2 / 3 <= busy_percent <= percent * 3 / 2) {
    panic("the flood got more or less than its share")
  }
}

fn main() {
  site = save_site(5_000)
  check_share(site, 50)
  check_share(site + ["--share", "20"], 20)
}
