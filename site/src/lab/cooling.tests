import shading { Vec2 }

fn hot_swarm(count: Size = 200) -> List<Atom> {
  var rng = random.new(1)
  List.filled_by(count, _ => hot_atom(edit rng))
}

fn lit_for(seconds: Int, optics: Optics, take atoms: List<Atom>) -> List<Atom> {
  var rng = random.new(2), sample = Sample(atoms)
  beams = optics.beams()
  for _ in 0..seconds * 60 { step(edit sample, optics, beams, edit rng) }
  sample.flying
}

fn odds(atom: Atom, optics: Optics, beam: Beam) -> F32 {
  atom.odds(beam, (lit, light) => response_to(light, lit, optics))
}

fn tuned(tuning: F32) -> Optics { Optics { ..Optics(), tuning } }

fn cold_cloud() -> List<Atom> {
  lit_for(12, tuned(-10), lit_for(10, tuned(-28), hot_swarm()))
}

fn count_near(atoms: [Atom], place: Vec2) -> Int {
  atoms.count(atom => (atom.at - place).length() < 20)
}

test "a red beam is absorbed by an atom that flies toward it, and hardly by any other" {
  optics = tuned(-36)
  from_right = optics.beams()[0]
  [toward, still, away, across] = [vec2(36, 0), vec2(0, 0), vec2(-36, 0), vec2(0, 36)].map(
    units => odds(Atom(vec2(0, 0), Momentum.of_units(units)), optics, from_right)
  ) else panic("there are four atoms")
  expect toward > 20 * still and toward > 20 * across and toward > 80 * away
}

test "an atom outside a beam doesn't absorb it" {
  atom = Atom(vec2(0, 31), Momentum.of_units(vec2(36, 0)))
  expect odds(atom, tuned(-36), tuned(-36).beams()[0]) == 0
}

test "red light shrinks a hot swarm into a cold cloud" {
  expect microkelvin(hot_swarm()) > 1000 and count_near(hot_swarm(), vec2(0, 0)) < 20
  cloud = cold_cloud()
  expect microkelvin(cloud) < 60 and count_near(cloud, vec2(0, 0)) > 170
}

test "blue light heats the cloud and scatters it" {
  swarm = lit_for(6, tuned(15), cold_cloud())
  expect microkelvin(swarm) > 600 and count_near(swarm, vec2(0, 0)) < 30
}

test "in the dark, the swarm stays as hot as it was" {
  swarm = lit_for(10, Optics { lasers: [] }, hot_swarm())
  expect (microkelvin(swarm) - microkelvin(hot_swarm())).abs() < 0.01
}

test "the cloud follows the focus of the beams" {
  focus = vec2(30, -20)
  expect count_near(lit_for(10, Optics { ..tuned(-10), focus }, cold_cloud()), focus) > 170
}

test "twisted beams spin the cloud, clockwise for a twist to the right" {
  twist = F32(each(-20, 20))
  whirl = lit_for(10, Optics { ..tuned(-10), twist }, cold_cloud())
  expect whirl.count(atom => atom.at.cross(atom.momentum.in_units()) * twist > 0) > 180
}

// Of the flashes that a swarm absorbs in its next step, the percentage that go to atoms which
// aren't flying toward the beam.
fn percent_not_head_on(optics: Optics, atoms: List<Atom>) -> Int {
  var rng = random.new(3), flashes = 0, others = 0
  for _ in 0..200 {
    var sample = Sample(atoms)
    step(edit sample, optics, optics.beams(), edit rng)
    for k, atom in sample.flying {
      flash = atom.absorbed else continue
      flashes += 1
      if atoms[k].momentum.in_units().dot(flash.direction()) >= 0 { others += 1 }
    }
  }

  100 * others / flashes
}

test "most flashes are met head on, but the rest are as common as README.md says" {
  swarm = hot_swarm(count: 3000)
  expect 10 <= percent_not_head_on(tuned(-36), swarm) <= 15
  expect 20 <= percent_not_head_on(tuned(-12), swarm) <= 30
  expect 35 <= percent_not_head_on(tuned(-12), cold_cloud()) <= 45
  expect 45 <= percent_not_head_on(tuned(-1), swarm) <= 50
}
