// The rooms that scenes start from, whose figures are easy to work out by hand. In each of them,
// `crash`, `snare` and `ride` are the ids of spots, and a charge's id has a name that says so.
// earlier.tests has the rooms that only an earlier release could make.
import server/scenarios { TestClient, move_clock }
import ./account { joined, signed_in }
import ./helpers { add_piece, february, id_of, log_session, march, replace_piece }

// ## On March 1, after a month of playing

// `first_session` is the id of Ann's on February 2.
pub data FebruaryRoom {
  keeper: TestClient,
  ann: TestClient,
  bo: TestClient,
  crash: Text,
  snare: Text,
  first_session: Text,
}

// Ann has played a 240.00 crash for 3 hours and Bo for 1, and each has played a 20.00 snare head
// for 3. Bo's other hours were on his own crash, or before either piece was installed.
pub fn february_room() -> FebruaryRoom {
  (ann, bo) = (joined("ann"), joined("bo"))
  (crash, snare) = (add_piece("Crash", 240), add_piece("Snare head", 20))
  _ = log_session(bo, february(1, 8), 240)
  first_session = log_session(ann, february(2, 18), 120)
  _ = log_session(bo, february(3, 18), 60)
  _ = log_session(bo, february(10, 18), 120, swapped: [crash])
  _ = log_session(ann, february(20, 18), 60)
  FebruaryRoom { keeper: signed_in("admin"), ann, bo, crash, snare, first_session }
}

// ## On March 20, with a kit that went on on March 1

// `anns_sessions` has the oldest first.
pub data OnePieceRoom {
  keeper: TestClient,
  ann: TestClient,
  bo: TestClient,
  crash: Text,
  anns_sessions: List<Text>,
  bos_session: Text,
}

// Ann has played a 240.00 crash for an hour on each of March 2, 3 and 4, and Bo on March 5.
pub fn one_piece_room() -> OnePieceRoom {
  move_clock(19 * 24h)
  (keeper, ann, bo) = (signed_in("admin"), joined("ann"), joined("bo"))
  crash = add_piece("Crash", 240, march(1, 12))
  anns_sessions = [2, 3, 4].map(day => log_session(ann, march(day, 18), 60))
  bos_session = log_session(bo, march(5, 18), 60)
  OnePieceRoom { keeper, ann, bo, crash, anns_sessions, bos_session }
}

pub data UnbilledRoom {
  keeper: TestClient,
  ann: TestClient,
  bo: TestClient,
  cy: TestClient,
  crash: Text,
  snare: Text,
  ride: Text,
}

// Ann has played a crash, a snare head and a ride for 3 hours, and Bo and Cy for 1 each.
pub fn unbilled_room() -> UnbilledRoom {
  move_clock(19 * 24h)
  (keeper, ann, bo, cy) = (signed_in("admin"), joined("ann"), joined("bo"), joined("cy"))
  crash = add_piece("Crash", 240, march(1, 12))
  snare = add_piece("Snare head", 30, march(1, 12))
  ride = add_piece("Ride", 100, march(1, 12))
  _ = log_session(ann, march(2, 18), 180)
  _ = log_session(bo, march(3, 18), 60)
  _ = log_session(cy, march(4, 18), 60)
  UnbilledRoom { keeper, ann, bo, cy, crash, snare, ride }
}

pub data BilledRoom {
  keeper: TestClient,
  ann: TestClient,
  bo: TestClient,
  cy: TestClient,
  crash: Text,
  snare: Text,
  ride: Text,
  crash_charge: Text,
  snare_charge: Text,
  ride_charge: Text,
}

// That room, once on March 10 the keeper bought a crash for 240.00, Ann a snare head for 30.00, and
// Bo a ride for 100.00. The balances are keeper +240.00, Ann -192.00, Bo +26.00 and Cy -74.00.
pub fn billed_room() -> BilledRoom {
  UnbilledRoom { keeper, ann, bo, cy, crash, snare, ride } = unbilled_room()
  crash_charge = replace_piece(crash, 240, march(10, 12))
  snare_charge = replace_piece(snare, 30, march(10, 12), id_of(ann))
  ride_charge = replace_piece(ride, 100, march(10, 12), id_of(bo))
  BilledRoom { keeper, ann, bo, cy, crash, snare, ride, crash_charge, snare_charge, ride_charge }
}
