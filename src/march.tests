// A month in the life of a small team, which the other scenes start from. By March 26:
//
//   FIX-3 (Bo, bad deploy) is open, with INC-4 and INC-8:  90 + 45 = 135 minutes
//   FIX-1 (Ann, full disk) is open, with INC-4 and INC-5:  90 + 30 = 120
//   FIX-4 (Bo, full disk) is open, with INC-5:                        30
//   FIX-5 (Ann, DNS) is open, with nothing
//   FIX-2 (Bo, certificate) was done after INC-3, and INC-7 came anyway: 55, or 70 since the promise
//   FIX-6 (Ann, bad deploy) was dropped, and FIX-7 (Ann, bad deploy) is done and has held
import calls { Seen }
import server/scenarios { TestClient, wait }
import ./causes { add_cause }
import ./fixes { promise_as, work_for }
import ./incidents { outage, record_as }
import ./people { invited }

pub const deploy = 1
pub const disk = 2
pub const certificate = 3
pub const dns = 4

// How the front page reads under "Nothing promised", and under "Came back anyway".
pub const certificate_toll = "Expired certificate, 55 min in 1 incident"
pub const certificate_row = "{certificate_toll}, FIX-2"

// Lee is the review lead.
pub data Team { lee: TestClient, ann: TestClient, bo: TestClient }

pub fn live_through_march() -> Team {
  ((lee, _), (ann, _), (bo, _)) = (invited("Lee", :lead), invited("Ann"), invited("Bo"))
  for name in ["Bad deploy", "Full disk", "Expired certificate", "DNS"] { _ = add_cause(lee, name) }

  first = record_as(ann, outage("Orders database out of space", 40, [disk], ago: 2h))
  _ = record_as(bo, outage("API certificate expired", 25, [certificate], ago: 1h))
  _ = lee.send(Server.fixes.promise(first, disk, work_for(ann, "Alert at 80% full")))
  (renewal, renewing) = promise_as(bo, "Renew certificates automatically", certificate)
  _ = promise_as(bo, "Deploy to a canary first", deploy)

  wait(3 * 24h)  // to March 4
  _ = record_as(bo, outage("Webhook certificate expired", 15, [certificate], ago: 1h))
  bo.send(Server.fixes.finish(renewal, Seen.of(renewing), "Runs nightly."))

  wait(4 * 24h)  // to March 8
  fourth = record_as(ann, outage("Debug logging filled the disks", 90, [deploy, disk], ago: 2h))
  _ = ann.send(Server.fixes.promise(fourth, disk, work_for(bo, "Rotate logs hourly")))

  wait(7 * 24h)  // to March 15
  _ = record_as(ann, outage("Search index out of space", 30, [disk], ago: 1h))
  duplicate = outage("Search was down", 500, [disk], ago: 9h)
  lee.send(
    Server.incidents.withdraw(record_as(bo, duplicate), Seen.of(duplicate), "Same as INC-5.")
  )

  wait(6 * 24h)  // to March 21
  _ = record_as(bo, outage("Sign-in certificate expired", 55, [certificate], ago: 3h))
  _ = record_as(ann, outage("Resolver change broke checkout", 45, [dns, deploy], ago: 1h))
  _ = promise_as(ann, "Add a second resolver", dns)
  (freeze, freezing) = promise_as(ann, "Freeze deploys on Fridays", deploy)
  lee.send(Server.fixes.drop(freeze, Seen.of(freezing), "It only delays the risk."))
  (lint, linting) = promise_as(ann, "Lint the config", deploy)
  ann.send(Server.fixes.finish(lint, Seen.of(linting), ""))

  wait(5 * 24h)  // to March 26, when an outage from February 24 is recorded late
  _ = record_as(ann, outage("Backups filled the file server", 200, [disk], ago: 30 * 24h))
  Team { lee, ann, bo }
}
