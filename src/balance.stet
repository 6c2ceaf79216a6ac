// Finds the small step that best closes some gaps, by weighted least squares.

import vectors { Vec3, vec3 }
import ./geometry { Placement, Point }

// How strongly a fit resists moving. Nothing else stops a straight seam from sliding along itself.
const damping = 0.005

// The equations for the step that best closes some gaps. The unknowns are a shift in x, a shift in
// y and a small rotation about the pivot.
pub data Balance {
  pivot: Point,
  rows: [Vec3<F64>; 3] = [Vec3<F64>.zero(); 3],
  pull: Vec3<F64> = Vec3<F64>.zero(),
}

pub inline fn Balance.add(edit self, position: Point, normal: Point, gap: F64, weight: F64) {
  arm = position - @pivot
  slope = vec3(normal.x, normal.y, arm.cross(normal))
  @rows[0] += (slope * slope.x + vec3(damping, 0.0, 0.0)) * weight
  @rows[1] += (slope * slope.y + vec3(0.0, damping, 0.0)) * weight
  @rows[2] += (slope * slope.z + vec3(0.0, 0.0, damping * arm.length_squared())) * weight
  @pull -= slope * (gap * weight)
}

// Returns this share of the step.
pub fn Balance.step(self, share: F64) -> Placement {
  step = solve(@rows, @pull) * share
  Placement.taking(@pivot, @pivot + step.xy(), step.z)
}

// Solves three linear equations by Cramer's rule.
fn solve(rows: [Vec3<F64>; 3], right: Vec3<F64>) -> Vec3<F64> {
  [a, b, c] = rows
  (b.cross(c) * right.x + c.cross(a) * right.y + a.cross(b) * right.z) / a.dot(b.cross(c))
}
