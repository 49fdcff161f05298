// The smoke that rises from a slow focus, and the sparks that fly when a symbol catches.
import browser
import random
import ../rules/sheet { Sheet, ring_radius }
import ../rules/vector { Vector }
import ./shapes { Pen, glow, line }

table Kind | lifetime: F64 {
  puff     | 2.2
  spark    | 0.9
  flare    | 0.8
}

data Particle { kind: Kind, at: Vector, velocity: Vector = Vector {}, age: F64 = 0.0 }

pub type Smoke {
  particles: List<Particle> = [],
  rng: random.Rng,
  marks_seen: Int,
  singed_seen: Int,
}

// What's on the sheet already doesn't smoke.
pub fn Smoke.new(sheet: Sheet) -> Smoke {
  Smoke { rng: random.new(1), marks_seen: sheet.marks.size, singed_seen: sheet.singed.size }
}

pub fn Smoke.advance(edit self, seconds: F64, sheet: Sheet) {
  for mark in sheet.marks[@marks_seen..] {
    if @rng.below(30) < mark.heat - 11 { @add(:puff, mark.at, 16.0) }
  }

  for symbol in sheet.singed[@singed_seen..] {
    if sheet.rings.get(symbol) is some(ring) { @burst(ring.center) }
  }

  @marks_seen = sheet.marks.size
  @singed_seen = sheet.singed.size
  for edit particle in @particles { particle.drift(seconds) }
  @particles.retain(particle => particle.age < particle.kind.lifetime)
}

fn Smoke.burst(edit self, center: Vector) {
  for _ in 0..14 { @add(:puff, center + @scatter(ring_radius), 30.0) }
  @add(:flare, center, 0.0)
  for _ in 0..44 { @add(:spark, center + @scatter(ring_radius), 300.0) }
}

fn Smoke.add(edit self, kind: Kind, at: Vector, top_speed: F64) {
  velocity = @scatter(top_speed)
  @particles.push(Particle { kind, at, velocity })
}

fn Smoke.scatter(edit self, reach: F64) -> Vector {
  Vector.toward(360.0 * @rng.float(), length: reach * @rng.float())
}

fn Particle.drift(edit self, seconds: F64) {
  @age += seconds
  if @kind == :flare { return }
  draft = Vector { x: 14.0 + 34.0 * (@at.y * 0.05 + @age).sin(), y: -70.0 }
  @velocity += (draft - @velocity) * (2.0 * seconds)
  @at += @velocity * seconds
}

pub fn Smoke.draw(self, pen: Pen) {
  for particle in @particles {
    left = 1.0 - particle.age / particle.kind.lifetime
    at = particle.at
    match particle.kind {
      :puff => glow(pen, at, 5.0 + 15.0 * particle.age, [
        (0.0, "rgb(150 150 170 / {0.2 * left})"),
        (1.0, "rgb(170 170 185 / 0)"),
      ])
      :spark => line(
        pen,
        at,
        at - particle.velocity * 0.04,
        "rgb(255 {70.0 + 140.0 * left} 20)",
        4.0 * left,
      )
      :flare => glow(pen, at, 40.0 + 45.0 * left, [
        (0.2, "rgb(255 250 215 / {left})"),
        (0.55, "rgb(255 160 40 / {0.9 * left})"),
        (1.0, "rgb(255 80 0 / 0)"),
      ])
    }
  }
}
