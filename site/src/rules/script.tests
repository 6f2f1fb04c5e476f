import ./checklist
import ./helpers
import ./listing

// test/real_folders.sh calls this too, with listings of real folders.
fn script_for(left: Str, right: Str) -> Text {
  files = Sided { left: listing.read(left).files, right: listing.read(right).files }
  made = [("", helpers.left_wins), ("theirs/", helpers.right_wins)]
  all = checklist.write(files, helpers.settled(files, made)) else panic("the rehearsal failed")
  write(all, helpers.tags)
}

test "a file's name can't run as a command" {
  text = script_for("$(reboot) 1 2026-01-01", "")
  expect text.contains(`copy "$left"/'$(reboot)' "$right"/'$(reboot)'`)
}
