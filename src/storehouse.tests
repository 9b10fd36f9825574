// A batch makes 3 bags of fine at ₦40,000, 5 of medium at ₦34,000 and 2 of coarse at ₦30,000, from
// 2,200 kg of roots. The discount is 15%, and at most 12 batches can be made.
import calls { Seen }
import tasks
import server/scenarios { TestClient, kill, start, wait }
import ../share/calendar { days_after, this_monday }
import ./account { joined, signed_in }
import ./main { play }
import ./orders { buy, orders_of }
import ./people { invited }
import ./planning { open_this_week }
import ./production { move_this_week }

// Gives the fine, the medium and the coarse.
pub fn free_bags(manager: TestClient) -> List<Int> {
  free = manager.send(Server.storehouse.contents()).free
  [free.fine, free.medium, free.coarse]
}

fn movements(manager: TestClient) -> List<(Grade, Int, Cause)> {
  manager.send(Server.storehouse.contents()).lines.map(line => (line.grade, line.bags, line.cause))
}

pub fn add_bags(manager: TestClient, bags: CorrectionSize, grade: Grade) {
  manager.send(Server.storehouse.correct(:add, bags, grade, "counted in the shed"))
}

fn write_off(manager: TestClient, bags: CorrectionSize, grade: Grade) {
  manager.send(Server.storehouse.correct(:write_off, bags, grade, "damp"))
}

test "the store starts empty, and lists each correction with its date and manager" with scenarios {
  play(() => {
    (admin, (clerk, _)) = (signed_in("admin"), invited("clerk", :manager))
    expect free_bags(admin) == [0, 0, 0] and movements(admin).is_empty()
    add_bags(admin, 40, :medium)
    wait(14h + 30m)  // It's Tuesday in Nigeria, and still Monday in UTC.
    write_off(clerk, 3, :medium)
    kill()
    start([])
    expect free_bags(admin) == [0, 37, 0]
    expect movements(admin)
      == [(:medium, -3, :corrected("damp")), (:medium, 40, :corrected("counted in the shed"))]
    expect admin.send(Server.storehouse.contents()).lines.map(line => (line.date, line.manager))
      == [(days_after(this_monday, 1), "clerk"), (this_monday, "Admin")]
  })
}

test "no more bags can be written off than are free" with scenarios {
  play(() => {
    manager = signed_in("admin")
    add_bags(manager, 8, :coarse)
    expect write_off(manager, 9, :coarse) fails e
      and e.message == "The store has only 8 bags of coarse free."
    expect write_off(manager, 1, :fine) fails e
      and e.message == "The store has no free bags of fine."
    write_off(manager, 8, :coarse)
    expect free_bags(manager) == [0, 0, 0] and movements(manager).size == 2
  })
}

test "a correction is for 1 to 10,000 bags, with a reason of up to 200 characters" with scenarios {
  play(() => {
    manager = signed_in("admin")
    longest = "ẹ".repeat(200)
    for (bags, reason, status) in [
      (0, "damp", 400),
      (-1, "damp", 400),
      (10_001, "damp", 400),
      (1, "", 400),
      (1, " \u{a0} ", 400),
      (1, "{longest}!", 400),
      (10_000, longest, 200),
      (1, "found", 200),
    ] {
      body = `{"correction":"add","grade":"fine","bags":` + "{bags},\"reason\":\"{reason}\"\}"
      expect manager.post("/_calls/storehouse/correct", body).status() == status
    }

    expect free_bags(manager) == [10_001, 0, 0]
  })
}

test "a correction is saved once, even if the server crashes or its disk fails" with scenarios {
  play(() => {
    manager = signed_in("admin")
    adding = Server.storehouse.correct(:add, 5, :fine, "found")
    same_call = manager.with_header("idempotency-key", "first-correction")
    _ = simulate(() => same_call.post_call(adding))
    same_call.send(adding)
    expect free_bags(manager) == [5, 0, 0] and movements(manager).size == 1
  })
}

// ## Closing a week

// Leaves this week in production, with 7 batches. Gives the manager and Ada.
pub fn make_first_week() -> (TestClient, TestClient) {
  (manager, ada) = (open_this_week(), joined("ada"))
  buy(ada, 19, :fine)
  buy(joined("bola"), 8, :medium)
  move_this_week(manager, :in_production)
  (manager, ada)
}

test "closing a week frees its spare bags, and never those awaiting collection" with scenarios {
  play(() => {
    (manager, ada) = make_first_week()
    expect free_bags(manager) == [0, 0, 0]
    move_this_week(manager, :closed)
    closed = Cause.week_closed(this_monday)
    expect free_bags(manager) == [2, 27, 14]
    for is_collected in [true, false] {
      manager.send(Server.production.set_collected(orders_of(ada)[0].id, is_collected))
      expect free_bags(manager) == [2, 27, 14]
      expect movements(manager)
        == [(:fine, 2, closed), (:medium, 27, closed), (:coarse, 14, closed)]
    }
  })
}

test "if two managers close a week at once, its bags are stored once" with scenarios {
  play(() => {
    simulate(only: [], () => {
      managers = [make_first_week().0, invited("clerk", :manager).0]
      plan = managers[0].send(Server.production.sheet(this_monday)).plan
      spare = PerGrade { fine: 2, medium: 27, coarse: 14 }
      closing = Server.production.move_to(Seen.of(plan), :closed, spare)
      replies = tasks.map_index(2, i => managers[i].post_call(closing))
      expect replies.count(reply => reply.status() == 200) == 1
      expect free_bags(managers[0]) == [2, 27, 14]
    })
  })
}
