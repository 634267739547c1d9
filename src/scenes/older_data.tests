// Folders that earlier versions of the relay wrote.
import server/scenarios { kill, start, wait, write_file }
import ./helpers/people { rejoin, relays, say_and_pause }
import ./helpers/relay { receive, send, with_study }
import ./helpers/studies { brisk, slow, StudyFile }

with scenarios

// A relay that had no replies wrote these files, and was killed. Ann had sent Bo "left or right?".
// Cy had answered a question with "teal", and Di's "[re: x] y" was being held.
const old_files = embed "../../test/before_replies/"

const old_codes = [
  ("ann", "be4565be4145e0e53547dbca1681d050"),
  ("bo", "3b76172964ed606c922ed52f4e09fe97"),
  ("cy", "f4cfaed62c213306262460bd85e151ed"),
  ("di", "f7bd43d055bdaf82b8496b1f3f5e55e3"),
]

// Starts the relay on a folder that has these files, with the study that it was begun under.
fn start_on(files: [(Str, [u8])], study: StudyFile) {
  kill()
  for (name, bytes) in files { write_file("old/{name}", bytes) }
  write_file("study.json", study.json())
  start(["DATA=old"])
}

test "conversations from before there were replies carry on, and can be quoted" {
  with_study(brisk, () => {
    start_on(old_files, brisk)
    expect old_codes.map(((name, code)) => rejoin(name, code)) == [
      "you: left or right?\n",
      "partner: left or right?\n",
      "you: sort of blue\npartner: sort of?\nyou: teal\n",
      "partner: sort of blue\nyou: [re: x] y\n",
    ]
    wait(3s)
    expect receive("cy") == "partner: oh ok\npartner: [re: x] y\n"
    relays("bo", "/re left", "[re: left or right?] left")
    expect send("cy", "/re z") == "you: [re: [re: x] y] z\n"
    expect receive("di") == "partner: [re: [re: x] y] z\n"
  })
}

// A relay that allowed this acknowledgement paired Ann and Bo under it, and was killed.
const placeholder_files = embed "../../test/with_placeholder/"

test "a folder that was begun with braces in its acknowledgement carries on as it was" {
  with_study(slow, () => {
    start_on(placeholder_files, StudyFile { ..brisk, acknowledgement: `ah, {phrase}, ok` })
    expect rejoin("ann", "b2d2d48e3226d1f1ddda559f2d6fbdb7") == ""
    say_and_pause("ann", "sort of blue")
    expect send("ann", "teal") == "partner: sort of?\nyou: teal\n"
    wait(1s)
    expect receive("ann") == "partner: ah, \{phrase}, ok\n"
  })
}
