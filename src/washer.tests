// These tests run whole cycles, and look at the machine as a roommate would.
import bytes
import codec
import ./laundry { Absorbency, Grams }
import ./program { Stage }
import ./schedule { Reason }

// So many garments, each of this weight and absorbency.
type Pile = (Int, Grams, Absorbency)

// This weighs 4 kg and soaks up 8 liters, just as the first quote supposes.
const average_load: Pile = (40, 100, 200)

fn started(program: Program, piles: [Pile], detergent_ml: DetergentMl = 0) -> Washer {
  var washer = Washer.new()
  for (count, grams, absorbency) in piles {
    for _ in 0..count { washer.load(Garment { name: "thing", grams, absorbency }) }
  }

  washer.start_cycle(program, detergent_ml)
  washer
}

fn Washer.start_cycle(edit self, program: Program, detergent_ml: DetergentMl = 0) {
  @close_door()
  _ = @start(Order { roommate: "ann", program, detergent_ml })
}

fn Washer.cycle(self) -> Cycle { @run?.cycle else panic("no cycle is running") }

fn Washer.run_until(edit self, stage: Stage) {
  while @cycle().schedule.stage != stage { _ = @tick() }
}

fn Washer.run_for(edit self, seconds: Int) {
  for _ in 0..seconds { expect @tick() is none }
}

fn Washer.finish(edit self) -> Run {
  loop {
    if @tick() is some(receipt) { return receipt }
  }
}

fn receipt_for(program: Program, piles: [Pile], detergent_ml: DetergentMl = 0) -> Run {
  var washer = started(program, piles, detergent_ml)
  washer.finish()
}

fn Run.delay(self, reason: Reason) -> Int { @cycle.schedule.delay(reason) }

fn Run.reasons(self) -> List<Reason> { Reason.all.filter(reason => @delay(reason) != 0) }

fn Run.blames(self, part: Part) -> Bool {
  (reason, fault) = match part {
    :inlet => (Reason.slow_fill, cycle.Fault.fill_failed)
    :pump => (Reason.slow_drain, cycle.Fault.drain_failed)
    :heater => (Reason.slow_heat, cycle.Fault.heat_failed)
  }

  @delay(reason) != 0 or @cycle.outcome == :faulted(fault)
}

fn Run.blames_any_part(self) -> Bool { Part.all.any(part => @blames(part)) }

test "an average load finishes when it was quoted to, behind a door that stays locked till then" {
  var washer = started(each(Program.all), [average_load])
  quoted = washer.cycle().schedule.quoted
  for second in 1..quoted {
    washer.run_for(1)
    expect washer.cycle().schedule.remaining() == quoted - second
    expect washer.hardware.door is :locked
  }

  expect washer.tick() is some(receipt) and receipt.cycle.outcome is :finished
  expect washer.hardware.door is :closed and washer.hardware.tub.level_ml == 0
}

test "a cotton wash uses the water and the heat that its load needs" {
  var washer = started(:cotton, [average_load])
  washer.run_until(:wash)
  expect washer.hardware.tub.millicelsius() / 1_000 == 40

  // The laundry takes 8 liters, the wash 8 more, and each rinse 16.
  receipt = washer.finish()
  expect receipt.used.water_ml == 48_000 and receipt.used == washer.meters()

  // Warming 16 liters by 25 degrees takes 1.67 MJ. The motor adds 0.26 MJ in the 3,600 s that it
  // tumbles, and 0.19 MJ in the spin. The pump and the valve add 0.03 MJ.
  expect 2_140_000 < receipt.used.energy_joules < 2_160_000
}

test "the load is inferred from the water, so towels seem heavier than they are" {
  expect receipt_for(:quick, [average_load]).cycle.load_grams == 4_000
  expect receipt_for(:quick, [(40, 100, 400)]).cycle.load_grams == 8_000
  expect receipt_for(:quick, [(40, 100, 50)]).cycle.load_grams == 1_000
  expect receipt_for(:quick, []).cycle.load_grams == 0
  expect receipt_for(:spin, [average_load]).cycle.load_grams is none
}

test "a heavy load takes longer and uses more than a light one, and the delay says why" {
  light = receipt_for(:cotton, [(10, 100, 200)])
  heavy = receipt_for(:cotton, [(80, 100, 200)])
  expect light.reasons() == [:load_size] and heavy.reasons() == [:load_size]
  expect light.delay(:load_size) < 0 < heavy.delay(:load_size)
  expect light.used.water_ml < heavy.used.water_ml
  expect light.used.energy_joules < heavy.used.energy_joules
}

test "laundry that soaks up over 30 liters is drained and handed back" {
  expect receipt_for(:quick, [(75, 100, 400)]).cycle.outcome is :finished

  var washer = started(:quick, [(76, 100, 400)])
  expect washer.finish().cycle.outcome is :faulted(:overloaded)
  expect washer.hardware.door is :closed
}

test "a load that's only just over 30 liters is handed back too" {
  var washer = started(:quick, [(75, 100, 400), (1, each(1, 100, 200), 100)])
  washer.set_condition(:inlet, each(:ok, :weak))
  expect washer.finish().cycle.outcome is :faulted(:overloaded)
}

// ## Balance

test "one pair of jeans is retumbled three times, and then spun slower and for longer" {
  receipt = receipt_for(:cotton, [(1, 700, 150)])
  expect receipt.cycle.outcome is :finished
  expect receipt.cycle.retumbles == 3 and receipt.cycle.spin_rpm == 800
  expect receipt.delay(:retumble) == 3 * 75 and receipt.delay(:slow_spin) == 120
}

test "whichever slower speed is settled for, the spin runs for 120 seconds more" {
  (grams, rpm) = each((1_200, 1_000), (1_800, 800), (3_000, 600))
  var washer = started(:spin, [(1, grams, 0)])
  washer.run_until(:spin)
  began = washer.now
  washer.run_until(:stop)
  expect washer.now - began == 300 + 120 and washer.hardware.rpm == rpm

  receipt = washer.finish()
  expect receipt.reasons() == [:retumble, :slow_spin] and receipt.delay(:slow_spin) == 120
}

test "a load that's even enough for its program isn't retumbled" {
  receipt = receipt_for(:delicate, [(1, 700, 150)])
  expect receipt.cycle.retumbles == 0 and receipt.cycle.spin_rpm == 600
  expect receipt.reasons() == [:load_size]
}

test "one sodden bath mat is never spun, and stops the cycle after six retumbles" {
  var washer = started(:quick, [(1, 1_500, 250)])
  loop {
    expect washer.hardware.rpm <= 100
    receipt = washer.tick() else continue
    expect receipt.cycle.outcome is :faulted(:unbalanced)
    expect receipt.cycle.retumbles == 6 and receipt.cycle.spin_rpm is none
    break
  }

  expect washer.hardware.door is :closed
}

test "a retumble rearranges the laundry, and can win back the full speed" {
  var washer = started(:cotton, [(2, 500, 200)]), receipts = List<Run>()
  for _ in 0..10 {
    receipts.push(washer.finish())
    washer.start_cycle(:spin)
  }

  expect receipts.any(receipt => receipt.cycle.retumbles > 0 and receipt.cycle.spin_rpm == 1_400)
}

test "a spin slows down when wringing makes the load uneven" {
  // While it's wet, the towel weighs as much as the boots.
  var washer = started(:cotton, [(1, 500, 300), (1, 2_000, 0)])
  washer.run_until(:spin)
  expect washer.cycle().spin_rpm == 1_400
  expect washer.finish().cycle.spin_rpm == 1_000
}

test "a spin stops when wringing leaves no speed safe" {
  var washer = started(:cotton, [(1, 1_500, 400), (1, 7_500, 0)])
  washer.run_until(:spin)
  expect washer.finish().cycle.outcome is :faulted(:unbalanced)
}

// ## Suds

test "too much detergent adds rinses, which take time and water" {
  // Half the soap stays for the first rinse, and a third of that for each one after. So the second
  // rinse has 6.9 ppm for each milliliter, and the third 2.3.
  (detergent_ml, rinses) = each((0, 0), (71, 0), (73, 1), (215, 1), (218, 2), (500, 2))
  receipt = receipt_for(:cotton, [average_load], detergent_ml)
  expect receipt.cycle.outcome is :finished and receipt.cycle.extra_rinses == rinses
  expect receipt.delay(:extra_rinse) == rinses * (54 + 80 + 180)
  expect receipt.used.water_ml == 48_000 + rinses * 16_000
}

test "suds that outlast two extra rinses are a fault, and a rinse program then clears them" {
  var washer = started(:cotton, [(70, 100, 400)], detergent_ml: 500)
  receipt = washer.finish()
  expect receipt.cycle.outcome is :faulted(:too_sudsy) and receipt.cycle.extra_rinses == 2

  washer.start_cycle(:rinse)
  expect washer.finish().cycle.outcome is :finished
  expect washer.hardware.tub.suds_ppm() <= 500
}

// ## Damaged parts

test "a weak part makes the cycle late, and the delay names it" {
  (part, reason) = each((Part.inlet, Reason.slow_fill), (:heater, :slow_heat), (:pump, :slow_drain))
  var washer = started(:cotton, [average_load])
  washer.set_condition(part, :weak)
  receipt = washer.finish()
  expect receipt.cycle.outcome is :finished
  expect receipt.reasons() == [reason] and receipt.delay(reason) > 0
}

test "when heating runs late, the new finish time is right to within two seconds" {
  var washer = started(:cotton, [average_load])
  washer.set_condition(:heater, :weak)
  washer.run_until(:heat)
  washer.run_for(washer.cycle().schedule.left)
  expect washer.cycle().schedule.stage is :heat
  promised = washer.now + washer.cycle().schedule.remaining()
  _ = washer.finish()
  expect (washer.now - promised).abs() <= 2
}

test "a part that's mended in time gives back some of its delay" {
  var washer = started(:cotton, [average_load])
  washer.set_condition(:heater, :weak)
  washer.run_until(:heat)
  washer.run_for(washer.cycle().schedule.left)
  expected = washer.cycle().schedule.delays.get(:slow_heat) else panic("the heating is late")
  washer.set_condition(:heater, :ok)
  expect (washer.finish().delay(:slow_heat) - expected / 2).abs() <= 1
}

test "a weak inlet doesn't make a load seem lighter" {
  var washer = started(:quick, [(70, 100, 400)])
  washer.set_condition(:inlet, :weak)
  expect washer.finish().cycle.load_grams == 14_000
}

test "a dead part stops the cycle with its fault, and only a dead pump leaves the door locked" {
  (part, fault) =
    each((Part.inlet, cycle.Fault.fill_failed), (:heater, :heat_failed), (:pump, :drain_failed))
  var washer = started(:cotton, [average_load])
  washer.run_for(each(0, 100, 190))
  washer.set_condition(part, :dead)
  expect washer.finish().cycle.outcome == :faulted(fault)
  expect (washer.hardware.door is :locked) == (part is :pump)
}

test "a part that's too slow stops the cycle when its stage's time is up" {
  var washer = started(:hot, [(70, 100, 400)])
  washer.set_condition(:heater, :weak)
  washer.run_until(:heat)
  washer.run_for(7_199)
  expect washer.cycle().schedule.stage is :heat
  washer.run_for(1)
  expect washer.cycle().outcome is :faulted(:heat_failed)
}

test "a pump that dies during the spin isn't reported as a finished wash" {
  var washer = started(:cotton, [average_load])
  washer.run_until(:spin)
  washer.set_condition(:pump, :dead)
  expect washer.finish().cycle.outcome is :faulted(:drain_failed)
  expect washer.hardware.door is :locked
}

test "a weak inlet gets more time once the standing water is pumped out" {
  var washer = started(:quick, [(100, 75, 400)])
  washer.run_until(:spin)
  washer.run_for(110)
  washer.set_condition(:pump, :dead)
  _ = washer.finish()
  expect washer.hardware.tub.level_ml == 7_200

  washer.set_condition(:pump, :ok)
  washer.set_condition(:inlet, :weak)
  washer.start_cycle(:quick)
  expect washer.finish().cycle.outcome is :finished
}

test "a pump that's mended in the last stage gets time for the water that braking wrung out" {
  var washer = started(:rinse, [(24, 300, 400)])
  washer.run_until(:spin)
  washer.run_for(70)
  washer.set_condition(:pump, :dead)
  washer.cancel()
  washer.run_for(95)
  washer.set_condition(:pump, :ok)
  expect washer.finish().cycle.outcome is :canceled
  expect washer.hardware.tub.level_ml == 0
}

type Count = Int where 1 <= it <= 100
type CancelTime = Int where 0 <= it <= 4_000

test "a sound machine never blames a part, whatever dry laundry it's given" (
  program: Program,
  count: Count,
  total_grams: Grams,
  absorbency: Absorbency,
  detergent_ml: DetergentMl,
  cancel_at: CancelTime?,
) {
  set_time_limit(120s)
  var washer = started(program, [(count, max(total_grams / count, 1), absorbency)], detergent_ml)
  loop {
    if washer.now == cancel_at { washer.cancel() }
    receipt = washer.tick() else continue
    expect not receipt.blames_any_part()
    break
  }
}

// ## Interruptions

test "a canceled cycle stops the drum and drains before it unlocks" {
  var washer = started(:cotton, [average_load])
  washer.run_until(each(Stage.sense, :wash, :rinse, :spin))
  washer.run_for(100)
  washer.cancel()
  washer.run_for(99)
  expect washer.hardware.door is :locked
  expect washer.tick() is some(receipt) and receipt.cycle.outcome is :canceled
  expect washer.hardware.door is :closed
}

test "a cancel in the last stage changes nothing" {
  var washer = started(:quick, [average_load])
  washer.run_until(:stop)
  before = copy washer
  washer.cancel()
  expect washer == before
}

test "a power cut in the wash keeps the door locked, uses nothing, and delays by just its length" {
  var washer = started(:cotton, [average_load])
  washer.run_until(:heat)
  washer.run_for(100)
  washer.set_power(false)
  washer.run_for(5_000)
  expect washer.hardware.rpm == 0 and washer.hardware.door is :locked

  washer.set_power(true)
  receipt = washer.finish()
  expect receipt.cycle.outcome is :finished
  expect receipt.reasons() == [:power_cut] and receipt.delay(:power_cut) == 5_000

  // Bringing the drum back up to speed takes a few joules less than keeping it there.
  unbroken = receipt_for(:cotton, [average_load]).used
  expect receipt.used == Usage { ..unbroken, energy_joules: unbroken.energy_joules - 9 }
}

test "a power cut in the spin lets the drum coast, and the spin then starts over" {
  seconds = each(0, 10, 600)
  var washer = started(:cotton, [average_load])
  washer.run_until(:spin)
  washer.run_for(200)
  washer.set_power(false)
  washer.set_power(false)
  washer.run_for(seconds)
  expect washer.hardware.rpm == max(1_400 - 10 * seconds, 0) and washer.hardware.door is :locked

  washer.set_power(true)
  expect washer.cycle().schedule.stage is :balance
  receipt = washer.finish()
  expect receipt.cycle.outcome is :finished and receipt.delay(:power_cut) == seconds + 200 + 30
}

test "a power cut in the balance starts the balance over" {
  seconds = each(0, 5)
  var washer = started(:spin, [average_load])
  washer.run_until(:balance)
  washer.run_for(29)
  washer.set_power(false)
  washer.run_for(seconds)
  washer.set_power(true)
  expect washer.cycle().schedule.stage is :balance and washer.cycle().schedule.left == 30

  receipt = washer.finish()
  expect receipt.cycle.outcome is :finished and receipt.delay(:power_cut) == seconds + 29
}

test "switching the power to how it already is changes nothing" {
  is_on = each(false, true)
  var washer = started(:spin, [average_load])
  washer.run_until(each(Stage.drain, :balance, :spin, :stop))
  washer.run_for(10)
  washer.set_power(is_on)
  before = copy washer
  washer.set_power(is_on)
  expect washer == before
}

test "the fourth power cut in a balance or a spin stops the cycle" {
  (stage, seconds) = each((Stage.balance, 10), (:spin, 100))
  var washer = started(:spin, [average_load])
  for _ in 0..4 {
    expect washer.cycle().outcome is :finished
    washer.run_until(stage)
    washer.run_for(seconds)
    washer.set_power(false)
    washer.set_power(true)
  }

  expect washer.finish().cycle.outcome is :faulted(:power_unsteady)
  expect washer.hardware.door is :closed
}

// ## Mischief

type Wait = Int where 0 <= it <= 400

type Working = Condition where it is not :dead

type Action =
  | reload(List<(Grams, Absorbency)>)
  | start(Program, DetergentMl)
  | wait(Wait)
  | wait_for_stage(Stage)
  | cancel
  | cut_power(Wait)
  | release(Wait)  // So long into a power cut.
  | kill(Part)
  | set_working(Part, Working)
  | pull_door

// Ticks once, and checks the rules against what a bystander could see and measure.
fn Washer.tick_watched(edit self) {
  before = @run
  rpm_before = @hardware.rpm
  receipt = @tick()
  body = @hardware
  if body.door is not :locked { expect body.rpm == 0 and body.tub.level_ml <= 4_000 }
  expect body.rpm <= rpm_before + 20
  if body.rpm > 100 {
    expect body.laundry.items.all(item => item.sector is not none)
    expect body.laundry.imbalance_grams(body.tub.soaked_ml) * body.rpm * body.rpm <= 1_200_000_000
  }

  earlier = before else return
  later = receipt else @run else panic("a run doesn't vanish")
  expect body.rpm <= later.order.program.rpm

  // The countdown drops by one, apart from changes to the delays.
  delay = Reason.all.sum(reason => later.delay(reason) - earlier.delay(reason))
  expect later.cycle.schedule.remaining() == earlier.cycle.schedule.remaining() - 1 + delay
  expect later.delay(:retumble) == later.cycle.retumbles * 75
  expect Reason.all.all(reason => reason is :load_size | :stopped_early or later.delay(reason) >= 0)

  // A job is only given up if its part is dead, or its stage has run for as long as it may.
  if later.cycle.outcome != earlier.cycle.outcome and later.cycle.outcome is :faulted(fault) {
    schedule = earlier.cycle.schedule
    is_out_of_time = schedule.spent + 1 == schedule.stage.max_seconds
    if fault is :fill_failed { expect body.parts.inlet is :dead or is_out_of_time }
    if fault is :heat_failed { expect body.parts.heater is :dead or is_out_of_time }
    if fault is :drain_failed { expect body.parts.pump is :dead or is_out_of_time }
  }

  if receipt is some(run) and run.cycle.outcome is not :faulted(:drain_failed) {
    expect body.door is :closed and body.tub.level_ml == 0
    if run.cycle.outcome is :finished { expect run.cycle.spin_rpm is some(rpm) and rpm >= 600 }
  }
}

fn Washer.watch_for(edit self, seconds: Wait) {
  for _ in 0..seconds { @tick_watched() }
}

// The cycle may end first.
fn Washer.watch_until(edit self, stage: Stage) {
  while @run is not none and @cycle().schedule.stage != stage { @tick_watched() }
}

fn Washer.reload(edit self, garments: [(Grams, Absorbency)]) {
  @open_door()
  @unload()
  for (grams, absorbency) in garments { @load(Garment { name: "thing", grams, absorbency }) }
}

fn Washer.cut_power(edit self, seconds: Wait) {
  @set_power(false)
  @watch_for(seconds)
  @set_power(true)
}

// Cuts the power and tries a release after so many seconds. Returns the run if that ended one.
fn Washer.release_after_cut(edit self, seconds: Wait) -> Run? {
  @set_power(false)
  @watch_for(seconds)
  before = copy self
  is_safe = before.hardware.rpm == 0 and before.hardware.tub.level_ml <= 4_000
  receipt = @release() catch _ {
    expect not is_safe and self == before
    none
  }

  expect (@hardware.door is not :locked) == is_safe
  expect @now == before.now
    and @meters() == before.meters()
    and @hardware.tub == before.hardware.tub
  @set_power(true)
  receipt
}

// Returns the run if a release ended it.
fn Washer.act(edit self, action: Action) -> Run? {
  match action {
    :reload(garments) => @reload(garments)
    :start(program, detergent_ml) => @start_cycle(program, detergent_ml)
    :wait(seconds) => @watch_for(seconds)
    :wait_for_stage(stage) => @watch_until(stage)
    :cancel => @cancel()
    :cut_power(seconds) => @cut_power(seconds)
    :release(seconds) => return @release_after_cut(seconds)
    :kill(part) => @set_condition(part, :dead)
    :set_working(part, condition) => @set_condition(part, condition)
    :pull_door => @open_door()
  }

  none
}

test "whatever the roommates do, the machine stays safe, and they get their laundry back" (
  program: Program,
  actions: List<Action>,
) {
  set_time_limit(120s)
  var washer = started(program, [(3, 400, 300), (1, 900, 20)], detergent_ml: 40)
  for action in actions {
    _ = washer.act(action) catch _ { none }
  }

  while washer.run is not none { washer.tick_watched() }

  washer.set_condition(:pump, :ok)
  washer.start_cycle(:spin)
  while washer.run is not none { washer.tick_watched() }
  washer.open_door()
  expect washer.charged == washer.meters()
}

// Random mischief rarely lines these up, so this tries every combination.
test "whenever a part dies and is mended, no job is given up while its part is working" {
  set_time_limit(120s)
  (part, stage) = each(
    (Part.inlet, Stage.sense),
    (:inlet, :refill),
    (:heater, :heat),
    (:pump, :drain),
    (:pump, :spin),
  )
  var washer = started(if part is :heater { :quick } else { :rinse }, [(12, 625, 400)])
  washer.run_until(stage)
  washer.watch_for(each(0, 50, 110))
  washer.set_condition(part, :dead)
  if each(false, true) { washer.cancel() }
  washer.watch_for(each(30, 95, 400))
  washer.set_condition(part, each(:ok, :weak))
  while washer.run is not none { washer.tick_watched() }

  // The next cycle starts with whatever water that one left.
  for worn in Part.all { washer.set_condition(worn, :weak) }
  washer.start_cycle(:rinse)
  washer.watch_until(:rinse)
}

// ## What earlier cycles leave behind

type Twelfth = Int where 1 <= it <= 1_000
type Interruption = Action where it is :cancel | :cut_power(_) | :release(_) | :kill(_)

// It comes so many seconds after the stage begins.
type Trouble = (Stage, Wait, Interruption)

// A cycle, perhaps with twelve more garments.
type EarlierCycle {
  unloads_first: Bool,
  added: (Twelfth, Absorbency)?,
  program: Program,
  detergent_ml: DetergentMl,
  trouble: Trouble?,
}

type EarlierCycles = List<EarlierCycle> where 1 <= it.size <= 3

// Runs the cycle to its end, which may come before the trouble does.
fn Washer.finish_despite(edit self, trouble: Trouble?) -> Run {
  (stage, seconds, action) = trouble else return @finish()
  while @cycle().schedule.stage != stage {
    if @tick() is some(receipt) { return receipt }
  }

  for _ in 0..seconds {
    if @tick() is some(receipt) { return receipt }
  }

  @act(action) else @finish()
}

// The washer is left idle, with its parts mended.
fn washer_after(earlier_cycles: EarlierCycles) -> Washer {
  var washer = Washer.new()
  for earlier in earlier_cycles {
    if washer.hardware.door is not :locked {
      washer.open_door()
      if earlier.unloads_first { washer.unload() }
      if earlier.added is some((grams, absorbency)) {
        if washer.hardware.laundry.dry_grams() + 12 * grams <= 12_000 {
          for _ in 0..12 { washer.load(Garment { name: "thing", grams, absorbency }) }
        }
      }
    }

    washer.start_cycle(earlier.program, earlier.detergent_ml)
    _ = washer.finish_despite(earlier.trouble)
    for part in Part.all { washer.set_condition(part, :ok) }
  }

  washer
}

fn Washer.piles(self) -> List<Pile> {
  @hardware.laundry.items.map(item => (1, item.garment.grams, item.garment.absorbency))
}

// Compares a cycle that has just ended with the same program on the same load, dry in a new washer.
fn Washer.check_sensed_as_dry(self, receipt: Run) {
  dry = receipt_for(receipt.order.program, @piles())
  expect receipt.cycle.load_grams == dry.cycle.load_grams
  expect receipt.delay(:load_size) == dry.delay(:load_size)
  expect (receipt.cycle.outcome is :faulted(:overloaded))
    == (dry.cycle.outcome is :faulted(:overloaded))
}

// No cycle is over this soon.
type EarlySecond = Int where 0 <= it < 100

test "whatever came before, a load is sensed as it would be if it were dry" (
  earlier_cycles: EarlierCycles,
  program: Program,
  cut_at: EarlySecond,
) {
  set_time_limit(120s)
  var washer = washer_after(earlier_cycles)
  washer.start_cycle(program)
  washer.watch_for(cut_at)
  washer.cut_power(5)
  receipt = washer.finish()
  washer.check_sensed_as_dry(receipt)
}

// Each start of an overloaded load wets it a little more, until it holds 48 liters. A spin then
// wrings three quarters of that out, which is the most that can ever stand in the tub.
fn flooded() -> Washer {
  var washer = started(:rinse, [(100, 120, 400)])
  _ = washer.finish()
  while washer.hardware.tub.soaked_ml < 48_000 {
    washer.start_cycle(:rinse)
    _ = washer.finish()
  }

  washer.start_cycle(:spin)
  _ = washer.finish_despite((:spin, 0, :kill(:pump)))
  washer.set_condition(:pump, :ok)
  washer
}

test "a cycle that's canceled at once has time to drain the fullest tub" {
  var washer = flooded()
  expect washer.hardware.tub.level_ml == 36_000
  washer.start_cycle(each(Program.cotton, :spin))
  washer.cancel()
  expect washer.finish().reasons() == [:stopped_early]
  expect washer.hardware.door is :closed
}

test "whatever came before, a part that's sound throughout a cycle is never blamed" (
  earlier_cycles: EarlierCycles,
  program: Program,
  weakened: Part?,
  trouble: Trouble?,
) {
  set_time_limit(120s)
  var washer = washer_after(earlier_cycles)
  if weakened is some(part) { washer.set_condition(part, :weak) }
  washer.start_cycle(program)
  receipt = washer.finish_despite(trouble)
  for part in Part.all {
    is_killed = trouble is some((_, _, :kill(killed))) and killed == part
    if weakened != part and not is_killed { expect not receipt.blames(part) }
  }
}

// Drawn cycles seldom leave much water standing, so this tries every way to.
test "wherever the pump died, the next cycle drains the water on time, and senses the same load" {
  set_time_limit(120s)
  pile: Pile = each((0, 1, 0), (20, 200, 200), (20, 375, 400))
  var washer = started(:quick, [pile])
  washer.run_until(each(Stage.sense, :wash, :rinse, :spin))
  washer.run_for(20)
  washer.set_condition(:pump, :dead)
  if each(false, true) { washer.cancel() }
  _ = washer.finish()
  washer.set_condition(:pump, :ok)

  washer.start_cycle(each(Program.all))
  receipt = washer.finish()
  expect not receipt.blames_any_part()
  washer.check_sensed_as_dry(receipt)
}

// A release is the usual way for a different load to go in while water is standing.
test "after a release, the next cycle drains the water on time, and senses the load it has now" {
  set_time_limit(120s)
  (stage, seconds) = each((Stage.sense, 10), (:sense, 60), (:drain, 15), (:spin, 20))
  var washer = started(:quick, [(20, 200, 200)], detergent_ml: 40)
  washer.run_until(stage)
  washer.run_for(seconds)
  expect washer.release_after_cut(140) is not none

  // Ten seconds in, all the water is still in the laundry.
  expect (washer.hardware.tub.level_ml == 0) == (seconds == 10)

  washer.open_door()
  if each(false, true) { washer.unload() }
  for _ in 0..each(0, 10) {
    washer.load(Garment { name: "thing", grams: 550, absorbency: 400 })
  }

  washer.start_cycle(each(Program.all))
  receipt = washer.finish()
  expect not receipt.blames_any_part()
  washer.check_sensed_as_dry(receipt)
}

test "wet laundry in an empty tub is quoted the same time as dry" {
  program = each(Program.all)
  var washer = started(:cotton, [(20, 375, 400)])
  _ = washer.finish_despite((:wash, 0, :cancel))
  washer.start_cycle(program)
  expect washer.cycle().schedule.quoted == started(program, []).cycle().schedule.quoted
}

test "a weak part is still blamed in a cycle that starts with water standing" {
  (part, program) = each((Part.pump, Program.spin), (:heater, :quick))
  var washer = started(:rinse, [(20, 375, 400)])
  _ = washer.finish_despite((:rinse, 0, :kill(:pump)))
  washer.set_condition(:pump, :ok)
  washer.set_condition(part, :weak)
  washer.start_cycle(program)
  expect washer.finish().blames(part)
}

// Runs the cycle to its end, and returns how many seconds it spent in `heat`.
fn Washer.time_heating(edit self) -> Int {
  var seconds = 0
  while @run is not none {
    if @cycle().schedule.stage is :heat { seconds += 1 }
    _ = @tick()
  }

  seconds
}

test "whatever came before, heating lasts as long as for the same load on a new washer" (
  earlier_cycles: EarlierCycles,
  program: Program,
  stage: Stage,
) {
  set_time_limit(120s)
  var washer = washer_after(earlier_cycles)

  // Drawn cycles seldom leave much water standing.
  washer.start_cycle(:rinse)
  _ = washer.finish_despite((stage, 0, :kill(:pump)))
  washer.set_condition(:pump, :ok)

  var first = started(program, washer.piles())
  washer.start_cycle(program)
  expect washer.time_heating() == first.time_heating()
}

// Runs the cycle on a fresh load, and compares it with the same on a new washer.
fn Washer.check_fresh_load(edit self, program: Program, detergent_ml: DetergentMl) {
  @reload(List.filled(10, (400, 200)))
  @start_cycle(program, detergent_ml)
  receipt = @finish()
  first = receipt_for(program, @piles(), detergent_ml)
  expect receipt.cycle.extra_rinses == first.cycle.extra_rinses
  expect receipt.used.water_ml == first.used.water_ml
}

test "once the laundry is unloaded, a cycle rinses and uses water as on a new washer" (
  earlier_cycles: EarlierCycles,
  program: Program,
  detergent_ml: DetergentMl,
) {
  set_time_limit(120s)
  var washer = washer_after(earlier_cycles)
  if washer.hardware.door is :locked {
    washer.start_cycle(:spin)
    _ = washer.finish()
  }

  washer.check_fresh_load(program, detergent_ml)
}

// Drawn cycles seldom leave water standing behind a door that opens, so this tries each way to.
test "however water was left standing, a fresh load rinses and uses water as on a new washer" {
  set_time_limit(120s)
  trouble: Trouble = each(
    (:sense, 41, :release(140)),
    (:sense, 60, :release(140)),
    (:drain, 15, :release(140)),
    (:spin, 20, :release(140)),
    (:spin, 30, :kill(:pump)),
  )
  var washer = started(:quick, [(20, 200, 200)], detergent_ml: 500)
  _ = washer.finish_despite(trouble)
  washer.set_condition(:pump, :ok)
  expect washer.hardware.tub.level_ml > 0
  washer.check_fresh_load(each(Program.all), each(0, 100))
}

// ## Washers that an earlier build saved

pub fn read_saved(base64: Str) -> Washer {
  saved = codec.from_base64(base64) else panic("it's base64")
  bytes.try_decode<Washer>(saved) else panic("a saved washer didn't open")
}

test "detergent that was saved in a dry tub isn't rinsed out at the next roommate's cost" {
  // This has run `spin` on an empty drum, with 500 ml.
  var washer = read_saved(
    "hQdk/pw6qTKuRrLgAYIraunGABqMCAKJlCmoL/FGXXDclg3qDvMY/G/8AIaFGw8qsFxsbViMP7sAAAAAABog"
      + "oQeB9glgAcAruxqMCAIAg8sRXsdE+MCbUcCbUcCbUQEZ5AE="
  )
  expect washer.hardware.tub.soap_microliters == 500_000
  washer.start_cycle(:quick)
  expect washer.finish().cycle.extra_rinses == 0
}

test "a cycle that was saved as it sensed wet laundry senses all of it" {
  // This has rinsed a garment of 1,000 g that holds 2 liters, and is 5 seconds into `quick`.
  var washer = read_saved(
    "hQdk/pw6qTKuRrKFyATYXbtjjHc2nYIraunGGegDGYcBAoMiW09bW4VDYW5uwIU0ABncBIrGI84r3SybUupl"
      + "CIHi087eK+Si9gAF4IKWJ9hpABm4iIgTBXcSDROWJ7F7qo1Ozzr+GfwIwCZXbcCi08D6EMCYZcCC4cAaicDM"
      + "2MCC4cAaicDM2MCC4cBxCsAN0cC24QWDDypPW1q/GUAfwIU0AAVgGK/AQtsA4AAZmDoCgitq6cYZmDoaQXIC"
      + "iZQpqC/xRl1w3JYN6g7zGPxv/ACGhRsPKrBcbG1YjD+7ABmABxkANxmAPgAAgfYJoQIeZ1bR4IPAFS8Z3zAZ"
      + "6AMYyEV0aGluZwHAhY4ayHMCGDKDyxFex0T4wJtRwJtRwJtRBBnhBA=="
  )
  receipt = washer.finish()
  expect receipt.cycle.load_grams == 1_000 and not receipt.blames(:heater)
}

test "a cycle that was saved with standing water, before there was pump_out, keeps its plan" {
  // This has just started `hot` on 40 towels, with 19,920 ml standing.
  var washer = read_saved(
    "hgdkvGf+nDqpMq5GsoXIBNhdu2OMdzadgitq6cYAAAKDIltPW1uFQ2FubsAXWQAZlCWJxiPOK90sm1LqZQiB"
      + "4tPO3ivkAADggpYn2GkAAIgTBXcSDROWJ7F7qo1Ozzr+GZAawCZXbcCi08D6EMCYZcCC4cAaicDM2MCC4cAa"
      + "icDM2MCC4cBxCsAN0cC24QCEDypPW9CGWr8ZQB/AF1mCDyolQRmAJRnQTQAAYBi0wELbAOAAAAKCK2rpxhmo"
      + "3hqFQgKJlCmoL/FGXXDclg3qDvMY/G/8AIaFGw8qsFxsbViMP7sAGYAlGVhrGajeGdBNAIH2CbgoAh5nVtHg"
      + "g8AVLxnfMBj6GSwBRXRoaW5n"
      + "4IPAFS8Z3zAY+hksAUV0aGluZ+CDwBUvGd8wGPoZLAFFdGhpbmfgg8AVLxnfMBj6GSwBRXRoaW5n".repeat(13)
      + "AcCFjhqFQgIAg8sRXsdE+MCbUcCbUcCbUQEZlCU="
  )
  expect washer.cycle().schedule.stage is :sense
  receipt = washer.finish()
  expect receipt.started_at + receipt.cycle.schedule.quoted == 16_420
  expect receipt.cycle.outcome is :finished and washer.now == 20_484
}

test "a washer that was saved while hot starts its next cycle cold" {
  // This is idle, after a `hot` wash was canceled at 60 degrees.
  var washer = read_saved(
    "hgdkvGf+nDqpMq5GsuAAAYIraunGGYA+God0MomUKagv8UZdcNyWDeoO8xj8b/wAhoUbDyqwXGxtWIw/uxrF"
      + "/hYZQB8ZQB8ZgD4AAIH2CaECHmdW0eCDwBUvGd8wGaAPGMhFdGhpbmcBwCu7God0MgCDyxFex0T4wJtRwJtR"
      + "wJtRABloEA=="
  )
  expect washer.sensors().millicelsius == 15_000
  washer.start_cycle(:delicate)
  expect washer.hardware.tub.millicelsius() == 15_000
  washer.run_until(:wash)
  expect washer.hardware.tub.millicelsius() / 1_000 == 30
}
