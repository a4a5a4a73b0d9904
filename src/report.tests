import server/scenarios { Reply }
import ./crews { new_crew }
import ./fixtures { all_releases, basket_crew, far_lamp_crew, mend_latch, rigged_crew }
import ./main { with_server }
import ./rig { Attachment, Item, Release, hull }

with main

// ## Made from a rig

// Both releases free the frame. On it are a tag that weighs nothing, and a float of one gram.
const craft = Rig {
  items: [
    Item { name: "hull", grams: -100, forward_mm: 0, starboard_mm: 0 },
    Item { name: "frame", grams: 61, forward_mm: 2, starboard_mm: -3 },
    Item { name: "tag", grams: 0, forward_mm: 5, starboard_mm: 7 },
    Item { name: "bead", grams: -1, forward_mm: 11, starboard_mm: 13 },
  ],
  attachments: [
    Attachment { name: "bracket", from: hull, to: 1 },
    Attachment { name: "tape", from: 2, to: 1 },
    Attachment { name: "thread", from: 2, to: 3 },
  ],
  releases: [Release { name: "burn", opens: [0] }, Release { name: "cutter", opens: [0] }],
}

fn report(releases: [Size], lift: review.RequiredLift = 1) -> Report {
  of(Proposal { rig: craft, plan: Plan { releases, sheds: [] }, required_lift_grams: lift })
}

test "an item of exactly 0 grams falls, and isn't a lost float" {
  first = report([0]).steps[0]
  expect first.falls == ["frame", "tag", "bead"] and first.floats_lost == ["bead"]
}

test "of two releases that free the same item, the first drops it and neither is missed" {
  both = report([1, 0])
  expect both.steps.map(shown => (shown.release, shown.falls.size)) == [("cutter", 3), ("burn", 0)]
  expect both.failures.all(shown => shown.stays.is_empty())
}

test "a failure keeps its items and their moments, and is survived with exactly the required lift" {
  stuck = report([0], lift: 40).failures[0]
  expect stuck.survives and stuck.stays == ["frame", "tag", "bead"]
  expect stuck.load.value is Load { lift_grams: 40, pitch_gram_mm: 111, roll_gram_mm: -196, .. }
  expect not report([0], lift: 41).failures[0].survives
}

test "an item that's still held has its chain from the hull outward, and an objection" {
  plan = Plan { releases: [], sheds: [3, 1] }
  shown = of(Proposal { rig: craft, plan, required_lift_grams: 41 })
  expect shown.still_held == [
    Held { item: "bead", chain: ["bracket", "tape", "thread"] },
    Held { item: "frame", chain: ["bracket"] },
  ]
  expect shown.objections == [
    NamedObjection { code: "not_shed", item: "bead" },
    NamedObjection { code: "not_shed", item: "frame" },
    NamedObjection { code: "too_little_lift" },
  ]
}

// ## Read from the server

test "a report names the forgotten cable that keeps the basket" {
  with_server(() => {
    crew = rigged_crew()
    _ = crew.add_plan("up", all_releases, sheds: ["basket", "port"])
    report = crew.report("up")
    expect report.json_at("can_be_approved") == "false"
    expect report.json_at("objections") == `[{"code":"not_shed","item":"basket"}]`
    expect report.json_at("still_held") == `[{"item":"basket","chain":["camera-cable"]}]`
    expect report.json_at("steps.0.falls") == "[]" and report.int_at("steps.2.lift_grams") == 42_000
  })
}

test "a report shows what falls at each step, the floats lost, the lift and the balance" {
  with_server(() => {
    crew = rigged_crew()
    mend_latch(crew)
    _ = crew.add_plan("up", all_releases, sheds: ["basket"])
    report = crew.report("up")
    expect report.json_at("can_be_approved") == "true" and report.json_at("still_held") == "[]"
    expect report.int_at("starting_grams") == 18_000
    expect report.json_at("start")
      == `{"kept_grams":18000,"dropped_grams":0,"lift_grams":-18000,`
        + `"pitch_gram_mm":16000000,"roll_gram_mm":-400000}`
    expect report.json_at("steps.0")
      == `{"release":"latch","falls":["basket","float"],`
        + `"floats_lost":["float"],"kept_grams":10000,"dropped_grams":8000,"lift_grams":-10000,`
        + `"pitch_gram_mm":0,"roll_gram_mm":0}`
    expect report.json_at("steps.1")
      == `{"release":"port-burn","falls":["port"],`
        + `"floats_lost":[],"kept_grams":-20000,"dropped_grams":38000,"lift_grams":20000,`
        + `"pitch_gram_mm":0,"roll_gram_mm":15000000}`
    expect report.json_at("failures.2")
      == `{"release":"starboard-burn","survives":true,`
        + `"stays":["starboard"],"still_snagged":[],"kept_grams":-20000,"dropped_grams":38000,`
        + `"lift_grams":20000,"pitch_gram_mm":0,"roll_gram_mm":15000000}`
  })
}

test "a report names the release that the plan can't do without, and an item with no fastening" {
  with_server(() => {
    crew = rigged_crew()
    _ = (crew.add_plan("half", ["latch", "port-burn"]), crew.add_plan("none", []))
    half = crew.report("half")
    expect half.json_at("objections")
      == `[{"code":"too_little_lift_if_fails","release":"port-burn"}]`
    expect half.json_at("failures.0.survives") == "true"
    expect half.json_at("failures.1.survives") == "false"

    _ = crew.add_item("lamp", 900)
    none_fired = crew.report("none")
    expect none_fired.json_at("objections")
      == `[{"code":"unattached","item":"lamp"},{"code":"too_little_lift"}]`
    expect none_fired.int_at("starting_grams") == 18_900
    expect none_fired.int_at("start.dropped_grams") == 900
  })
}

test "a report has the moments of an item that's as far out as it can be" {
  with_server(() => {
    expect far_lamp_crew().report("up").json_at("start")
      == `{"kept_grams":-99100,"dropped_grams":0,"lift_grams":99100,`
        + `"pitch_gram_mm":45000000,"roll_gram_mm":-45000000}`
  })
}

// ## What's snagged

// Returns each failure's release, whether it's survived, its lift and what's still snagged.
fn failures(reply: Reply) -> List<(Text, Bool, Int, List<Text>)> {
  json.decode<Report>(reply.body).failures.map(shown => {
    (shown.release, shown.survives, shown.load.value.lift_grams, shown.still_snagged)
  })
}

test "a craft whose basket is still snagged doesn't survive, whatever its lift" {
  with_server(() => {
    crew = basket_crew()
    _ = crew.add_plan("one", ["drop", "latch"], snagged: ["basket"])
    report = crew.report("one")
    expect report.int_at("start.lift_grams") == 18_000
    expect report.int_at("steps.1.lift_grams") == 78_000 and report.json_at("still_held") == "[]"
    expect report.json_at("objections")
      == `[{"code":"too_little_lift_if_fails","release":"drop"},`
        + `{"code":"still_snagged","item":"basket"}]`
    expect failures(report)
      == [("drop", false, 18_000, ["basket"]), ("latch", false, 78_000, ["basket"])]
  })
}

test "objections go by the order of snagged, and a failure's items by name" {
  with_server(() => {
    crew = basket_crew()
    _ = crew.add_plan("none", [], snagged: ["foam", "camera"])
    expect crew.report("none").json_at("objections")
      == `[{"code":"too_little_lift"},`
        + `{"code":"still_snagged","item":"foam"},{"code":"still_snagged","item":"camera"}]`

    _ = crew.add_plan("mixed", ["drop", "knife"], snagged: ["foam", "camera"])
    mixed = crew.report("mixed")
    expect mixed.json_at("objections")
      == `[{"code":"too_little_lift_if_fails","release":"drop"},`
        + `{"code":"still_snagged","item":"camera"},`
        + `{"code":"still_snagged_if_fails","release":"knife"}]`
    expect failures(mixed)
      == [("drop", false, 8_000, ["camera"]), ("knife", false, 78_000, ["camera", "foam"])]
  })
}

test "a plan is refused if one stuck release keeps what's snagged, but not what's only shed" {
  with_server(() => {
    (crew, fired) = (basket_crew(), ["drop", "latch", "cutter"])
    _ = crew.add_plan("two", fired, snagged: ["basket"])
    two = crew.report("two")
    expect two.int_at("steps.2.lift_grams") == 100_000
    expect failures(two) == [
      ("drop", true, 40_000, []),
      ("latch", false, 78_000, ["basket"]),
      ("cutter", false, 78_000, ["basket"]),
    ]
    expect two.json_at("objections")
      == `[{"code":"still_snagged_if_fails","release":"latch"},`
        + `{"code":"still_snagged_if_fails","release":"cutter"}]`
    refusal = crew.approve("two")
    expect refusal.status() == 409 and refusal.text_at("code") == "plan_unsafe"

    expect crew.add_plan("shed", fired, sheds: ["basket"]).json_at("snagged") == "[]"
    shed = crew.report("shed")
    expect failures(shed)
      == [("drop", true, 40_000, []), ("latch", true, 78_000, []), ("cutter", true, 78_000, [])]
    expect shed.json_at("steps") == two.json_at("steps")
    expect crew.approve("shed").text_at("status") == "approved"
  })
}

// ## What's left to cut

test "a report lists the fewest attachments left to cut, and of those what drops the least" {
  with_server(() => {
    crew = basket_crew()
    cases: List<(List<Str>, List<Str>, Str)> = [
      (["drop", "latch"], ["basket"], `["clamp"]`),
      (["latch"], ["camera"], `["power","video"]`),
      (["latch"], ["foam"], `["strap"]`),  // The clamp would drop the basket too.
      ([], ["foam", "camera"], `["pin","power","video"]`),
      (["drop", "knife"], ["foam", "camera"], `["clamp","power","video"]`),
      (["drop", "latch", "cutter"], ["basket"], "[]"),
      (["latch"], [], "[]"),
    ]

    for at, (releases, snagged, to_cut) in cases {
      expect crew.add_plan("plan-{at}", releases, snagged: snagged).status() == 201
      expect crew.report("plan-{at}").json_at("to_cut") == to_cut
    }
  })
}

test "after the cut, a report shows that the foam is lost and that the craft would sink" {
  with_server(() => {
    crew = new_crew()
    replies = [
      crew.technician.patch("/dives/d1/items/hull", `{"grams":10000}`),
      crew.require_lift(5_000),
      crew.add_item("frame", 1_000),
      crew.add_item("foam", -30_000),
      crew.add_item("net", 100),
      crew.attach("bolt", "bracket", "frame", "hull"),
      crew.attach("strap", "line", "foam", "frame"),
      crew.attach("top", "line", "net", "frame"),
      crew.attach("bottom", "line", "net", "frame"),
      crew.add_plan("up", [], snagged: ["net"]),
    ]

    expect replies.all(reply => reply.status() < 300)
    report = crew.report("up")
    expect report.json_at("to_cut") == `["bolt"]` and report.int_at("start.lift_grams") == 18_900
    expect report.json_at("objections") == `[{"code":"still_snagged","item":"net"}]`
    expect report.json_at("after_cut")
      == `{"falls":["foam","frame","net"],"floats_lost":["foam"],"enough_lift":false,`
        + `"kept_grams":10000,"dropped_grams":-28900,"lift_grams":-10000,`
        + `"pitch_gram_mm":0,"roll_gram_mm":0}`
  })
}

test "after the cut, only what that drops falls, and exactly the required lift is enough" {
  with_server(() => {
    crew = basket_crew()
    _ = crew.technician.patch("/dives/d1/items/camera", `{"forward_mm":1500,"starboard_mm":-200}`)
    _ = crew.add_plan("cut", ["drop", "latch"], snagged: ["basket"])
    expect crew.report("cut").json_at("to_cut") == `["clamp"]`
    expect crew.report("cut").json_at("after_cut")
      == `{"falls":["basket","foam"],"floats_lost":["foam"],"enough_lift":true,`
        + `"kept_grams":-98000,"dropped_grams":80000,"lift_grams":98000,`
        + `"pitch_gram_mm":3000000,"roll_gram_mm":-400000}`

    _ = crew.add_plan("up", ["drop", "spare"])
    expect crew.report("up").int_at("steps.1.lift_grams") == 100_000
    expect crew.report("up").json_at("after_cut")
      == `{"falls":[],"floats_lost":[],"enough_lift":true,`
        + `"kept_grams":-100000,"dropped_grams":82000,"lift_grams":100000,`
        + `"pitch_gram_mm":0,"roll_gram_mm":0}`

    for (required, is_enough) in [(98_000, "true"), (98_001, "false")] {
      expect crew.require_lift(required).status() == 200
      expect crew.report("cut").json_at("after_cut.enough_lift") == is_enough
    }
  })
}
