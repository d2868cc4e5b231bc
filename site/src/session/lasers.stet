// The panel's controls for the lasers.
part of session

pub fn tune(tuning: Int) {
  take_over()
  @world.optics.tuning = F32(tuning)
}

pub fn twist(amount: Int) {
  take_over()
  @world.optics.twist = F32(amount)
}

pub fn switch_laser(index: Size, is_on: Bool) {
  take_over()
  @world.optics.lasers[index].is_on = is_on
}

// There's no tour for this to end, since the tour lights every laser as it begins.
pub fn light_every_laser() {
  claim @world.optics.lasers.size == old @world.optics.lasers.size
  claim every k, laser in @world.optics.lasers {
    laser.is_on and identical(laser.angle, (old @world).optics.lasers[k].angle)
  }

  claim identical(@world.optics, Optics { ..old @world.optics, lasers: @world.optics.lasers })
  claim identical(@world.sample, old @world.sample) and @world.stage == old @world.stage

  for edit laser in @world.optics.lasers { laser.is_on = true }
}

pub fn turn_laser(index: Size, degrees: Int) {
  take_over()
  @world.optics.lasers[index].turn_to(degrees)
}
