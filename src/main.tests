// The flags, starting and stopping. The tests of what the running server does are in scenes/.
import io
import server/scenarios { checkpoint, run_command, send_sigterm }
import ./scenes/stage { start_with, with_server }

with scenarios

fn print_share() -> u8 {
  options = cli.read<Options>("layers") catch e { return cli.report(e) }
  Console.print("{options.share}")
  0
}

test "--share is read as it's given, and is 50 by default" {
  scenarios.run(print_share, autostart: false, () => {
    expect run_command("--listen 127.0.0.1:8090").stdout == "50\n"
    for percent in [1, 20, 100] {
      expect run_command("--listen 127.0.0.1:8090 --share {percent}").stdout == "{percent}\n"
    }
  })
}

test "a flag that's wrong or missing is named, and no data folder is made" {
  (flags, named) = each(
    ("--listen 127.0.0.1:8090 --rate 0", "--rate"),
    ("--listen 127.0.0.1:8090 --share 0", "--share"),
    ("--listen 127.0.0.1:8090 --share 101", "--share"),
    ("", "--listen"),
  )
  scenarios.run(main, autostart: false, () => {
    ended = run_command("--data dig {flags}")
    expect ended.exit_code == 2 and ended.stderr.contains(named)
    expect not io.exists("dig")

    start_with(["--data", "dig"])
    expect io.exists("dig")
  })
}

test "the server stops cleanly when it's told to" {
  with_server(() => {
    since = checkpoint()
    send_sigterm()
    expect since.exit_codes() == [0]
  })
}
