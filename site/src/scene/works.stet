// The moving parts that are seen through each machine's window. Places are from its center.
import math { tau }
import shading { Vec2, direction, fract, sin, smoothstep, srgb, vec2, white }
import ../rules/machines { Kind }
import ./ink { Ink, box, circle, outline, stripes }

const silver = srgb(0xd5dbe3)
const red = srgb(0xf0453c)
const blue = srgb(0x2f9bea)

// The lines that move on the deck, under the pieces.
pub fn deck_pattern(kind: Kind, at: Vec2, seconds: F32) -> F32 {
  match kind {
    :screen => mesh(at + shake(seconds), 0.3)
    :magnet => stripes(at.length() + seconds * 0.6, 0.35, 0.03)
    :blower => stripes(at.length() - seconds * 1.2 + sin(at.y.atan2(at.x) * 5.0) * 0.06, 0.4, 0.03)
    :eddy => stripes(at.length() + at.y.atan2(at.x) / F32(tau) * 1.2 - seconds * 0.7, 0.4, 0.04)
    :eye => outline(at.x - sin(seconds * 4.0) * 1.1, 0.12)
  }
}

pub fn paint(edit paint: Ink, kind: Kind, at: Vec2, seconds: F32) {
  paint.blur(circle(at - ink.shadow_fall * 0.08, 0.52), 0.12, ink.dark, 0.85)
  match kind {
    :screen => paint_sieve(edit paint, at + shake(seconds))
    :magnet => paint_horseshoe(edit paint, at.rotate(direction(sin(seconds * 3.0) * 0.25)))
    :blower => paint_fan(edit paint, at.rotate(direction(seconds * -7.0)))
    :eddy => paint_rotor(edit paint, at.rotate(direction(seconds * 4.0)))
    :eye => paint_eye(edit paint, at, seconds)
  }
}

fn shake(seconds: F32) -> Vec2 { vec2(sin(seconds * 17.0) * 0.05, 0.0) }

fn mesh(at: Vec2, period: F32) -> F32 {
  min(stripes(at.x + at.y, period, 0.035), stripes(at.x - at.y, period, 0.035))
}

fn paint_sieve(edit paint: Ink, at: Vec2) {
  frame = box(at, vec2(0.44, 0.44), 0.12)
  paint.fill(max(frame, mesh(at, 0.28)), silver)
  paint.fill(outline(frame, 0.055), srgb(0x3fe093))
}

fn paint_horseshoe(edit paint: Ink, at: Vec2) {
  from_bend = vec2(at.x, min(at.y + 0.02, 0.0))
  shoe = max(outline(circle(from_bend, 0.32), 0.13), at.y - 0.46)
  paint.fill(shoe, red)
  paint.fill(max(shoe, 0.2 - at.y), silver)
}

fn paint_fan(edit paint: Ink, at: Vec2) {
  turns = at.y.atan2(at.x) / F32(tau) + at.length() * 0.2
  blades = stripes(turns, 0.2, 0.055) * F32(tau) * at.length()
  paint.fill(max(circle(at, 0.48), blades), silver * (0.5 + fract(turns * 5.0 + 0.5) * 0.7))
  paint.fill(outline(circle(at, 0.54), 0.035), white)
  paint.fill(circle(at, 0.11), ink.steel)
}

// An eddy's rotor is a wheel of magnets whose poles alternate.
fn paint_rotor(edit paint: Ink, at: Vec2) {
  poles = stripes(at.y.atan2(at.x) / F32(tau), 0.25, 0.0625) * F32(tau) * at.length()
  paint.fill(circle(at, 0.52), silver)
  paint.fill(circle(at, 0.46), ink.dark)
  paint.fill(max(circle(at, 0.46), poles), ink.hazard)
  paint.fill(circle(at, 0.17), silver)
}

// The eye follows its beam, and blinks every few seconds.
fn paint_eye(edit paint: Ink, at: Vec2, seconds: F32) {
  openness = smoothstep(0.0, 0.03, (fract(seconds / 4.0) - 0.5).abs())
  lids = circle(vec2(at.x, at.y.abs() + 0.62 - 0.36 * openness), 0.66)
  from_pupil = at - vec2(sin(seconds * 4.0) * 0.2, 0.0)
  paint.fill(lids - 0.05, blue)
  paint.fill(lids, white)
  paint.fill(max(lids, circle(from_pupil, 0.27)), blue)
  paint.fill(max(lids, circle(from_pupil, 0.13)), ink.dark)
  paint.fill(max(lids, circle(from_pupil + vec2(0.09, 0.09), 0.05)), white)
}
