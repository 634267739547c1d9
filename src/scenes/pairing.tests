// Pairing, and leaving before it.
import tasks
import server/scenarios { close, power_loss, set_disk_fault, wait, write_bytes }
import ../debrief
import ./helpers/notices { consent, farewell, no_partner, thanks, welcome }
import ./helpers/people { enroll, invite, pair }
import ./helpers/relay {
  last_words, send, sign_in_researcher, sleep_until, start_again, with_study,
}
import ./helpers/studies { brisk_with_gap, slow }
import ./helpers/tables { volunteers }

with scenarios

test "only two volunteers who have agreed and have no partner can be paired" {
  with_study(slow, () => {
    _ = pair("ann", "bo")
    _ = enroll("cy")
    _ = invite()
    expect send("lena", "pair 3 4") == "ERR not agreed\n"
    expect send("lena", "pair 4 3") == "ERR not agreed\n"
    expect send("lena", "pair 3 1") == "ERR already paired\n"
    expect send("lena", "pair 3 3") == "ERR same volunteer\n"
    expect send("lena", "pair 3 -9") == "ERR no such volunteer\n"
    expect send("cy", "hello?") == no_partner
    expect write_bytes("cy", "/end\n", 1s).is_closed()
  })
}

test "when two researchers pair the same volunteer at once, only one succeeds" {
  with_study(slow, () => {
    for name in ["ann", "bo", "cy"] { _ = enroll(name) }
    sign_in_researcher("max")
    (first, second) = simulate(
      only: [],
      () => tasks.all(() => send("lena", "pair 1 2"), () => send("max", "pair 3 1")),
    )
    expect [first, second].sorted() == ["ERR already paired\n", "OK 1\n"]
  })
}

// ## Leaving

fn row_of(volunteer: Int) -> Text { send("lena", "volunteers").lines()[volunteer + 1] }

// Ann and Bo are waiting, and Ann leaves, with two connections open. Returns her code, and when she
// agreed.
fn ann_leaves() -> (Text, Text) {
  ann = enroll("ann").code
  _ = enroll("bo")
  _ = send("ann-too", ann)
  waiting = row_of(1)
  agreed_at = waiting.split(',').get(2) else panic("the row is too short")
  expect last_words("ann", "/end\n") == farewell
  expect last_words("ann-too", "") == farewell
  (ann, agreed_at)
}

test "a waiting volunteer who types /end has left, and can't be paired even after a restart" {
  with_study(brisk_with_gap, () => {
    (_, agreed_at) = ann_leaves()
    if each(false, true) {
      power_loss()
      _ = start_again()
    }

    expect send("lena", "pair 1 2") == "ERR volunteer left\n"
    expect send("lena", "pair 2 1") == "ERR volunteer left\n"
    expect row_of(1) == "1,left,{agreed_at},,,no"
    expect row_of(2).starts_with("2,waiting,")
  })
}

test "a volunteer who has left is waiting again only once they agree again" {
  with_study(brisk_with_gap, () => {
    (ann, agreed_at) = ann_leaves()
    expect send("ann-again", ann) == "{welcome}* You are volunteer 1.\n{consent}"
    expect row_of(1) == "1,left,{agreed_at},,,yes"
    expect send("lena", "pair 1 2") == "ERR volunteer left\n"
    expect send("ann-again", "/agree") == thanks
    expect row_of(1) == "1,waiting,{agreed_at},,,yes"
    close("ann-again")
    wait(100ms)
    expect row_of(1) == "1,waiting,{agreed_at},,,no"
    expect send("lena", "pair 1 2") == "OK 1\n"
  })
}

// `agree` and `end` are typed on the connection, which signs in first if it isn't open.
type Act = sign_in | agree | end | hang_up | restart
data Move { on_second: Bool, act: Act }
type Moves = List<Move> where it.size <= 12

test "whatever a volunteer does, they're paired only if they've agreed since they last left" (
  moves: Moves,
) {
  with_study(slow, () => {
    ann = invite().code
    _ = enroll("bo")
    var status = "invited", open = Set<Text>()
    for move in moves {
      name: Text = if move.on_second { "ann-too" } else { "ann" }
      if move.act is :sign_in | :agree | :end and open.add(name) {
        expect send(name, ann).ends_with(if status == "waiting" { thanks } else { consent })
      }

      match move.act {
        :sign_in => {}
        :agree => {
          _ = send(name, "/agree")
          status = "waiting"
        }
        :end if status == "waiting" => {
          expect last_words(name, "/end\n").ends_with(farewell)
          open.swap_remove(name)
          for other in replace(edit open, Set()) {
            expect last_words(other, "").ends_with(farewell)
          }

          status = "left"
        }
        :end => {
          expect last_words(name, "/end\n") == ""
          open.swap_remove(name)
        }
        :hang_up => if open.swap_remove(name) { close(name) }
        :restart => {
          power_loss()
          for other in replace(edit open, Set()) { close(other) }
          _ = start_again()
        }
      }

      wait(100ms)
      row = volunteers()[0]
      expect row.status == status and (row.connected == "no") == open.is_empty()
    }

    expect send("lena", "pair 2 1") == match status {
      "waiting" => "OK 1\n"
      "left" => "ERR volunteer left\n"
      else => "ERR not agreed\n"
    }
  })
}

// With a slow disk, the second of these arrives while the first is still being saved.
test "/end that races with a pairing either stops it or ends its conversation" {
  var replies = Set<Text>()
  for delay in [-50, -5, 0, 5, 50] {
    with_study(slow, () => {
      for name in ["ann", "bo"] { _ = enroll(name) }
      set_disk_fault(:slow(20ms))
      began = Clock.now()
      (ann_saw, reply) = tasks.all(
        () => {
          sleep_until(began, 50 + delay)
          last_words("ann", "/end\n")
        },
        () => {
          sleep_until(began, 50)
          send("lena", "pair 1 2")
        },
      )

      statuses = volunteers().map(row => row.status)
      if reply == "OK 1\n" {
        expect statuses == ["finished", "finished"] and ann_saw.ends_with("{debrief.closing}\n")
      } else {
        expect statuses == ["left", "waiting"] and ann_saw == farewell
      }

      replies.add(reply)
    })
  }

  expect replies == Set.of([Text("OK 1\n"), "ERR volunteer left\n"])
}

test "a volunteer who is told that they've left has left, whatever their other connection sends" {
  with_study(slow, () => {
    ann = invite().code
    for name in ["ann", "ann-too"] { _ = send(name, ann) }
    set_disk_fault(:slow(20ms))
    began = Clock.now()
    delay = each(0, 10, 15, 25, 30, 35)
    (first, second) = tasks.all(
      () => last_words("ann", "/agree\n/end\n"),
      () => {
        sleep_until(began, delay)
        last_words("ann-too", "/agree\n")
      },
    )

    expect first.ends_with(farewell) and second.ends_with(farewell)
    expect row_of(1).starts_with("1,left,")
  })
}
