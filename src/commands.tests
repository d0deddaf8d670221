// Helpers for the tests that run the real main on a simulated machine.
import server/scenarios { CommandResult, write_file }
import ./main

pub const fruit = "pear\t1\nfig\t2\npear\t3\napple\t4\npear\t5\npear\t6\npear\t7\nkiwi\t8\n"

pub const days: List<(Text, Text)> = [
  ("mon.tsv", "pear\tm1\nkiwi\tm2\npear\tm3\n"),
  ("tue.tsv", "pear\tt1\nfig\tt2\nkiwi\tt3\n"),
  ("wed.tsv", "apple\tw1\npear\tw2\n"),
  ("late/tue.tsv", "pear\tt1\nfig\tt2\nkiwi\tt3\n"),
  ("none.tsv", ""),
]

pub const perfect_network = "--loss 0 --duplicates 0 --delay 1"

// Each file is a name and a text. Unless others are given, there's just `fruit`, in a file "in".
pub fn with_tool(files: [(Text, Text)] = [("in", fruit)], scene: fn()) {
  scenarios.run(main.main, autostart: false, () => {
    for (name, text) in files { write_file(name, text) }
    scene()
  })
}

pub fn refusal(exit_code: u8, message: Str) -> CommandResult {
  CommandResult { exit_code, stderr: "unevensort: {message}\n" }
}

pub fn lack_of_room(records: Size, room: Size) -> CommandResult {
  refusal(
    1,
    "the input has {records} records, but the surviving nodes have room for {room}, after each sets aside 1 for a batch",
  )
}
