// Makes up a recording of a game that stutters in several ways, for trying the tool.
import random

// Each has its chance of striking a frame. The tests expect each name to be a culprit's.
pub table Stutter | chance: F64 {
  collect_garbage | 0.014
  find_path       | 0.12  // only during a battle
  spawn_wave      | 0.003
  load_texture    | 0.004
}

pub type Game { rng: random.Rng, now: Int = 0, frame_count: Int = 0, lines: Text = "" }

pub fn Game.new() -> Game { Game { rng: random.new(1) } }

fn Game.note(edit self, event: Str) { @lines.add("{@now} {event}\n") }

// Lets about this much time pass, give or take a tenth.
fn Game.work(edit self, micros: Int) { @now += micros * @rng.between(90, 110) / 100 }

fn Game.call(edit self, name: Str, micros: Int, body: fn(edit Game)) {
  @note("enter {name}")
  @work(micros / 2)
  body(edit self)
  @work(micros / 2)
  @note("exit {name}")
}

fn Game.leaf(edit self, name: Str, micros: Int, times: Int = 1) {
  for _ in 0..times {
    @call(name, micros, _ => {})
  }
}

fn Game.collect_garbage(edit self) {
  @call("collect_garbage", 200, game => {
    size = game.rng.between(1300, 2600)
    game.leaf("mark", size * 2)
    game.leaf("sweep", size * 2)
    game.leaf("run_finalizer", size / 20, times: 30)
  })
}

fn Game.think(edit self, is_lost: Bool) {
  @call("enemy_think", 200, game => {
    game.leaf("can_see", 14, times: 5)
    steps = if is_lost { game.rng.between(230, 420) } else { 4 }
    game.call("find_path", 20 * steps, search => search.leaf("is_walkable", 8, times: steps))
  })
}

fn Game.spawn_wave(edit self) {
  @call(
    "spawn_wave",
    400,
    game => for _ in 0..game.rng.between(5, 8) {
      game.leaf("clone_prefab", 900)
      game.leaf("compile_behavior", 1000)
      game.leaf("add_collider", 700)
    },
  )
}

fn Game.update(edit self, stutter: Stutter?, is_battle: Bool) {
  is_early = @rng.chance(0.5)  // The collector strikes in either of two places.
  @leaf("read_input", 250)
  if stutter is some(:spawn_wave) { @spawn_wave() }

  @call("update_ai", 200, game => {
    for enemy in 0..(if is_battle { 6 } else { 3 }) {
      game.think(is_lost: enemy == 2 and stutter is some(:find_path))
    }

    if is_early and stutter is some(:collect_garbage) { game.collect_garbage() }
  })

  @call("step_physics", 300, game => {
    game.leaf("find_contacts", 900)
    game.leaf("resolve_contact", 18, times: 40)
  })

  @call("update_hud", 500, game => {
    if not is_early and stutter is some(:collect_garbage) { game.collect_garbage() }
  })
}

// Shadows are the most expensive part of every frame, and never the reason for a stutter.
fn Game.render(edit self, stutter: Stutter?) {
  @leaf("draw_shadows", 4200)
  @call("draw_sprites", 400, game => {
    game.leaf("draw_sprite", 22, times: 35)
    if stutter is some(:load_texture) { game.leaf("load_texture", game.rng.between(9000, 30_000)) }
    game.leaf("draw_sprite", 22, times: 25)
  })

  @leaf("draw_hud", 700)
}

// Plays one frame. Returns its lines, and the stutter that struck it.
pub fn Game.play_frame(edit self) -> (Text, Stutter?) {
  is_battle = 500 <= @frame_count % 1100 < 720
  var stutter: Stutter? = none
  for each in Stutter.all {
    if @rng.chance(each.chance) and (is_battle or each is not :find_path) { stutter = each }
  }

  started = @now
  @note("frame")
  @call("update", 150, game => game.update(stutter, is_battle))
  @work(120)
  @call("render", 200, game => game.render(stutter))
  @work(500)
  @note("end")

  @now = max(@now, started + 16_667)  // It waits for the display.
  @frame_count += 1
  (replace(edit @lines, ""), stutter)
}
