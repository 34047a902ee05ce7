// Rooms as earlier releases saved them. This one can't make such rows, so test/earlier has each
// room's data folder, from a scene of its release.
import server/scenarios { TestClient, stored_rows }
import ./account { signed_in }
import ./charges
import ./helpers { balances_of, billed, id_of }
import ./main { play, play_on_data }
import ./rooms { BilledRoom, billed_room }

const billed_files = embed "../test/earlier/billed_room/"
const canceled_files = embed "../test/earlier/canceled_room/"
const disguised_files = embed "../test/earlier/disguised_room/"
const owing_files = embed "../test/earlier/owing_room/"

// It's March 28. Every scene gives its calls the same idempotency keys, so those in the folder need
// time to expire.
fn play_on(files: [(Str, [u8])], scene: fn()) { play_on_data(files, 27 * 24h, scene) }

// The oldest comes first.
fn charge_ids(viewer: TestClient) -> List<Text> {
  viewer.send(Server.charges.list(none)).map(row => copy row.id)
}

// This is `billed_room`, once the keeper had marked Bo's 48.00 for the crash as paid.
pub fn play_billed_room(scene: fn(BilledRoom)) { play_on_billed(billed_files, scene) }

// This is `billed_room`, from when names could be disguised. Bo is "Keeper" and a blank, and Cy is
// "nnA" reversed. Someone called by a soft hyphen is invited, and the kit has three such names too.
pub fn play_disguised_room(scene: fn(BilledRoom)) { play_on_billed(disguised_files, scene) }

fn play_on_billed(files: [(Str, [u8])], scene: fn(BilledRoom)) {
  play_on(files, () => {
    (keeper, ann, bo, cy) = (signed_in("admin"), signed_in("ann"), signed_in("bo"), signed_in("cy"))
    ids = charge_ids(ann)
    spot_ids = ids.map(id => ann.send(Server.charges.receipt(id)).spot_id)
    scene(BilledRoom {
      keeper,
      ann,
      bo,
      cy,
      crash: spot_ids[0],
      snare: spot_ids[1],
      ride: spot_ids[2],
      crash_charge: ids[0],
      snare_charge: ids[1],
      ride_charge: ids[2],
    })
  })
}

pub data OwingRoom {
  keeper: TestClient,
  ann: TestClient,
  bo: TestClient,
  cy: TestClient,
  crash_charge: Text,
  snare_charge: Text,
}

// Ann bought a crash and a snare head, which Bo and the keeper had played too. She marked the
// keeper's 20.00 for the crash as paid. Their shares of the snare were marked and unmarked, and
// then she marked Bo's 6.67 again. model/histories.tests has the sessions and the dates.
pub fn play_owing_room(scene: fn(OwingRoom)) {
  play_on(owing_files, () => {
    (keeper, ann, bo, cy) = (signed_in("admin"), signed_in("ann"), signed_in("bo"), signed_in("cy"))
    ids = charge_ids(ann)
    scene(OwingRoom { keeper, ann, bo, cy, crash_charge: ids[0], snare_charge: ids[1] })
  })
}

// This is `unbilled_room`, before charges said whether they were recorded again. Cy played on March
// 12. Each piece was replaced by B on March 10, and B by C on March 15. All of those charges were
// canceled but the snare's first, and then the ride was replaced by a B again. The scene gets the
// charges' ids in that order: two for the crash, two for the snare and three for the ride.
pub fn play_canceled_room(scene: fn(TestClient, List<Text>)) {
  play_on(canceled_files, () => {
    keeper = signed_in("admin")
    scene(keeper, charge_ids(keeper))
  })
}

test "the rooms that the earlier release saved still open" with scenarios {
  play_billed_room(room => {
    expect billed(room.cy, room.crash_charge) == "ann 180 144.00, bo 60 48.00, cy 60 48.00"
    markings = room.cy.send(Server.charges.receipt(room.crash_charge)).share_markings
    expect markings.map(line => "{line.debtor.name} {line.is_paid}") == ["bo true"]
  })

  play_owing_room(room => {
    expect billed(room.cy, room.crash_charge) == "bo 60 40.00, ann 60 39.99, Keeper 30 20.00"
    expect billed(room.cy, room.snare_charge) == "bo 60 6.67, ann 60 6.67, Keeper 60 6.66"
  })
}

// These are calls as that release's page sent them. If a line with `earlier` were read as no line,
// its form would lose its check, and the same cash could count twice.
test "a tab that was left open from before the calls were renamed is refused, and never misread"
    with scenarios {
  play(() => {
    room = billed_room()
    people = "\"payer_id\":\"{id_of(room.ann)}\",\"payee_id\":\"{id_of(room.keeper)}\""
    payment = "\{{people},\"amount\":192.00}"
    old_calls: List<(Text, Text)> = [
      (
        "payments/record?stet-names=1858ee.329a14.9691a5.f325dc.fd3240",
        "\{\"entered\":{payment},\"line\":\{{people},\"earlier\":0}}",
      ),
      (
        "whole_plan/record?stet-names=329a14.71c61c.e08ebf.f325dc",
        "\{\"agreed\":[\{\"payment\":{payment},\"will_wait\":false,\"earlier\":0}]}",
      ),
      ("corrections/cancel?stet-names=329a14.f325dc", "\{\"id\":\"{room.crash_charge}\"}"),
      (
        "reports/add?stet-names=329a14.f325dc",
        "\{\"id\":\"{room.ride}\",\"piece_id\":\"{room.ride_charge}\",\"damage\":\"\"}",
      ),
    ]
    before = balances_of(room.ann)
    for (address, body) in old_calls {
      expect room.keeper.post("/_calls/{address}", body).contains("out of date")
    }

    expect balances_of(room.ann) == before and stored_rows("reports").is_empty()
  })
}
