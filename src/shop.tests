import ./design { ThreadChange }
import ./protocol { Batch, Checkpoint }

fn shop_with_orders(count: Int) -> Shop {
  var shop = Shop.new()
  outline = Outline { digest: "abc", size: 2, changes: [ThreadChange { at: 0, color: "red" }] }
  for _ in 0..count { _ = shop.add("rose", outline) }
  shop
}

fn Shop.hear_idle(edit self, machine: Word) -> Request? {
  @hear(machine, Report { machine, checkpoint: none }, :status, 10)
}

fn Shop.hear_at(edit self, machine: Word, job: JobId, sewn: Size) -> Request? {
  checkpoint = Checkpoint { job, digest: "abc", sewn }
  @hear(machine, Report { machine, checkpoint }, :status, 10)
}

test "each free machine gets the oldest order" {
  var shop = shop_with_orders(3)
  expect shop.hear_idle("right") == :load(1, "abc")
  expect shop.hear_idle("left") == :load(2, "abc")
  expect shop.hear_idle("right") == :load(1, "abc")  // The first request was lost.
  expect shop.queue.map(order => order.id) == [3]
}

test "a machine that goes by another name gets no job" {
  var shop = shop_with_orders(1)
  expect shop.hear("left", Report { machine: "right", checkpoint: none }, :status, 10) is none
  expect shop.jobs.is_empty()
}

test "a machine takes the next order after its job has finished" {
  var shop = shop_with_orders(2)
  _ = shop.hear_idle("left")
  expect shop.hear_at("left", 1, 0) is none and not shop.has_work_for("left")
  expect not shop.confirm_thread("right", "red")
  expect shop.confirm_thread("left", "red") and shop.has_work_for("left")
  expect shop.hear_at("left", 1, 0) is some(:sew(Batch { to: 2, .. }))
  expect shop.hear_at("left", 1, 2) is none

  shop.hold(1, :no_design)
  expect shop.jobs[0].status() is :finished
  expect shop.hear_at("left", 1, 2) == :load(2, "abc") and not shop.has(1)
}

test "a held job keeps its machine until it's canceled" {
  var shop = shop_with_orders(3)
  _ = shop.hear_idle("left")
  shop.hold(1, :no_design)
  expect shop.hear_idle("left") is none and not shop.has_work_for("left")
  expect shop.release(1) and not shop.release(2)

  expect shop.cancel(1) and shop.cancel(2) and not shop.cancel(2)
  expect shop.hear_idle("left") == :load(3, "abc")
}

test "a saved shop that breaks the rules isn't read" {
  var shop = shop_with_orders(2)
  _ = shop.hear_idle("left")
  saved = json.encode(shop)
  expect json.try_decode<Shop>(saved) == shop
  expect json.try_decode<Shop>(saved.replace(`"id":2`, `"id":1`)) is none
  expect json.try_decode<Shop>(saved.replace(`"sewn":0`, `"sewn":1`)) is none
}

test "a thread, a hold and a retry only reach the job that they name" {
  var shop = shop_with_orders(2)
  for (machine, job) in [("left", 1), ("right", 2)] {
    _ = shop.hear_idle(machine)
    _ = shop.hear_at(machine, job, 0)
  }

  // Both are waiting for red.
  expect shop.confirm_thread("right", "red")
  expect shop.jobs.map(job => job.status()) == [:needs_thread("red"), :sewing]
  shop.hold(2, :unreachable)
  expect shop.jobs.map(job => job.status()) == [:needs_thread("red"), :held(:unreachable)]
  shop.hold(1, :no_design)
  expect shop.release(2)
  expect shop.jobs.map(job => job.status()) == [:held(:no_design), :rechecking]
}
