// Withdrawing an approval, which src/approvals.stet does.
import server/scenarios { Call, kill, start }
import ./crews { Crew, add_person, approval_path, is_conflict, new_crew, one_field, race }
import ./fixtures { approved_crew, as_approved, four_releases, lamp_crew, offers, withdrawn_crew }
import ./main { with_server }

with main

const other_path: Str = "/dives/d1/plans/other/approval"

test "an approval that's sent again doesn't undo its withdrawal" {
  with_server(() => {
    (crew, _) = withdrawn_crew()
    revision = crew.revision()
    again = crew.approve("up", revision: revision)
    expect again.status() == 409 and again.text_at("code") == "approval_withdrawn"

    shown = crew.scientist.get(approval_path)
    expect shown.text_at("status") == "withdrawn" and shown.int_at("approval.revision") == revision
    expect shown.text_at("approval.approved_by") == "sue"
    expect shown.text_at("withdrawal.withdrawn_by") == "sid"
    expect shown.text_at("approval.approved_at").starts_with("2027-03-01T09:00:")
    expect shown.text_at("withdrawal.withdrawn_at").starts_with("2027-03-01T09:01:")

    other = crew.scientist.get(other_path)
    expect other.text_at("status") == "approved" and not other.contains("withdrawal")
    expect crew.revision() == revision
  })
}

test "a withdrawal stays as it was made, until a later revision is approved" {
  with_server(() => {
    (crew, sid) = withdrawn_crew()
    (revision, shown) = (crew.revision(), crew.scientist.get(approval_path).body)
    expect crew.withdraw("up").status() == 404
    expect crew.supervisor.patch("/dives/d1", `{"required_lift_grams":25000}`).status() == 200
    expect crew.scientist.get(approval_path).body == shown and crew.status("up") == "withdrawn"

    expect crew.approve("up", revision: revision).text_at("code") == "dive_changed"
    for reply in [crew.approve("up"), crew.scientist.get(approval_path)] {
      expect reply.text_at("status") == "approved" and not reply.contains("withdrawal")
    }

    // A lapsed approval can be withdrawn too, which only holds for its own revision.
    expect sid.get(other_path).text_at("status") == "lapsed"
    expect sid.delete(other_path).status() == 204
    expect sid.get(other_path).text_at("status") == "withdrawn"
    expect crew.approve("other").text_at("status") == "approved"
  })
}

test "a withdrawal holds against whoever made it, but not against a new plan" {
  with_server(() => {
    (crew, sid) = withdrawn_crew()
    expect sid.put(approval_path, one_field("revision", crew.revision())).text_at("code")
      == "approval_withdrawn"

    expect crew.add_plan("copy", ["cutter", "spare"]).status() == 201
    expect crew.withdraw("copy").status() == 404
    expect crew.approve("copy").text_at("status") == "approved"
  })
}

test "a correction doesn't get around a withdrawal, whichever came first" {
  is_corrected_first = each(false, true)
  with_server(() => {
    crew = approved_crew()
    if is_corrected_first {
      expect crew.correct("up", `{"sheds":["foam"]}`).status() == 200
    }

    expect crew.withdraw("up").status() == 204
    withdrawn = crew.scientist.get(approval_path).body
    for body in [four_releases, as_approved] {
      expect crew.correct("up", body).status() == 200
      expect crew.approve("up", version: crew.version("up")).text_at("code") == "approval_withdrawn"
      expect crew.approve("up").text_at("code") == "plan_changed"
      expect crew.scientist.get(approval_path).body == withdrawn and offers(crew, "[]", "[]")
    }

    expect crew.require_lift(20_001).status() == 200
    expect crew.approve("up", version: crew.version("up")).text_at("status") == "approved"
  })
}

// ## Withdrawing the approval that's meant

test "a withdrawal that names its revision, and is sent again, leaves a later approval alone" {
  with_server(() => {
    crew = approved_crew()
    first = crew.revision()
    expect crew.withdraw("up", revision: first).status() == 204
    expect crew.withdraw("up", revision: first).status() == 404
    expect crew.caught("camera,basket").json_at("items")
      == `[{"item":"basket","plans":[]},{"item":"camera","plans":[]}]`

    expect crew.require_lift(21_000).status() == 200
    later = crew.approve("up").body
    expect is_conflict(crew.withdraw("up", revision: first), "approval_changed")
    for sent in ["x", "", "1.5", "{first}&revision={crew.revision()}"] {
      expect crew.supervisor.delete("{approval_path}?revision={sent}").status() == 400
    }

    expect crew.scientist.get(approval_path).body == later and crew.status("up") == "approved"
    expect crew.withdraw("up").status() == 204 and crew.status("up") == "withdrawn"

    // It wouldn't withdraw anything now.
    expect crew.withdraw("up", revision: first).status() == 404
  })
}

test "a withdrawal that names its revision means the approval's, and not the dive's" {
  with_server(() => {
    crew = lamp_crew()
    first = crew.revision()
    none_given = crew.withdraw("up", revision: first)
    expect none_given.status() == 404 and crew.approve("up", revision: first).status() == 200
    expect crew.require_lift(1).status() == 200
    expect is_conflict(crew.withdraw("up", revision: crew.revision()), "approval_changed")
    expect crew.status("up") == "lapsed"
    expect crew.withdraw("up", revision: first).status() == 204 and crew.status("up") == "withdrawn"
    expect crew.withdraw("up", revision: first).body == none_given.body
  })
}

test "a misspelled revision is ignored, as if it had been left out" {
  with_server(() => {
    crew = lamp_crew()
    expect crew.approve("up").status() == 200
    expect crew.supervisor.delete("{approval_path}?revison={crew.revision() - 1}").status() == 204
    expect crew.status("up") == "withdrawn"
  })
}

// ## Races and failures

// Sue has approved the plan called up. Returns her request, and Sid's to withdraw that.
fn approval_and_withdrawal() -> (Crew, Call, Call) {
  crew = new_crew()
  expect crew.add_plan("up", []).status() == 201 and crew.approve("up").status() == 200
  (seen, sid) = (one_field("revision", crew.revision()), add_person("sid", :supervisor))
  approving = crew.supervisor.new_request("PUT", approval_path, seen)
  (crew, approving, sid.new_request("DELETE", approval_path, ""))
}

test "whichever wins a race with a repeated approval, the withdrawal is what stands" {
  set_time_limit(120s)
  with_server(() => {
    (crew, approving, withdrawing) = approval_and_withdrawal()
    (approval, withdrawal) = race(() => approving.send(), () => withdrawing.send())

    expect withdrawal.status() == 204 and crew.status("up") == "withdrawn"
    if approval.status() != 200 { expect approval.text_at("code") == "approval_withdrawn" }
  })
}

test "of two supervisors who withdraw at once, the one who's told so is the one who's shown" {
  set_time_limit(120s)
  with_server(() => {
    (crew, _, withdrawing) = approval_and_withdrawal()
    (by_sue, by_sid) = race(() => crew.withdraw("up"), () => withdrawing.send())
    expect [by_sue.status(), by_sid.status()].sorted() == [204, 404]
    expect crew.scientist.get(approval_path).text_at("withdrawal.withdrawn_by")
      == if by_sue.status() == 204 { "sue" } else { "sid" }
  })
}

test "a withdrawal that names its revision never ends a later approval that it races with" {
  set_time_limit(120s)
  with_server(() => {
    crew = lamp_crew()
    first = crew.revision()
    expect crew.approve("up", revision: first).status() == 200
    later = crew.require_lift(1).int_at("revision")
    (approval, withdrawal) =
      race(() => crew.approve("up", revision: later), () => crew.withdraw("up", revision: first))

    expect approval.status() == 200 and crew.status("up") == "approved"
    expect withdrawal.status() == 204 or is_conflict(withdrawal, "approval_changed")
  })
}

test "whatever fails, a withdrawn approval doesn't come back, even after a restart" {
  set_time_limit(5m)
  with_server(() => {
    (crew, approving, withdrawing) = approval_and_withdrawal()
    first = simulate(() => withdrawing.send())

    // With no answer, it may or may not have been saved, so Sid sends it again.
    if first.end is not :status(204) { expect withdrawing.send().status() is 204 | 404 }

    kill()
    start([])
    expect approving.send().text_at("code") == "approval_withdrawn"
      and crew.status("up") == "withdrawn"
  })
}
