// Makes a direction of any length 1 long, and proves that it still points the same way.

import ./geometry { Vec3 }

// Scaling first keeps a very long or very short vector's square in range.
internal fn unit(vector: Vec3) -> Vec3? {
  claim if result is some(found) { is_unit_of(found, vector) }

  scaled = vector / vector.max_abs_component()
  proof scales_to_one(vector)
  proof normalizes(scaled)
  scaled.normalize()
}

// Whether `found` is 1 long and points the way that `vector` does, apart from rounding.
internal spec fn is_unit_of(found: Vec3, vector: Vec3) -> Bool {
  opaque
  largest = max(vector.x.abs(), max(vector.y.abs(), vector.z.abs()))
  largest > 0.0 and stretches_to(found, vector / largest)
}

spec fn stretches_to(found: Vec3, scaled: Vec3) -> Bool {
  error = found * scaled.length() - scaled
  (found.length_squared() - 1.0).abs() <= 1e-14
    and error.x.abs() <= 1e-14
    and error.y.abs() <= 1e-14
    and error.z.abs() <= 1e-14
}

proof fn scales_to_one(vector: Vec3) {
  spec scaled = vector / vector.max_abs_component()
  claim if scaled.normalize() is not none { vector.max_abs_component() > 0.0 and is_scaled(scaled) }
}

spec fn is_scaled(v: Vec3) -> Bool {
  v.x.abs() <= 1.0
    and v.y.abs() <= 1.0
    and v.z.abs() <= 1.0
    and (v.x.abs() == 1.0 or v.y.abs() == 1.0 or v.z.abs() == 1.0)
}

proof fn normalizes(scaled: Vec3) {
  claim if is_scaled(scaled) {
    scaled.normalize() is some(found) and stretches_to(found, scaled)
  }

  if is_scaled(scaled) { divides_by_length(scaled) }
}

proof fn divides_by_length(v: Vec3) {
  require v.x.abs() <= 1.0, v.y.abs() <= 1.0, v.z.abs() <= 1.0, 0.9 <= v.length_squared() <= 3.1

  spec found = v * (1.0 / v.length())
  claim identical(v.normalize(), some(found))
  claim (found.length_squared() - 1.0).abs() <= 1e-14
  claim (found.x * v.length() - v.x).abs() <= 1e-14
  claim (found.y * v.length() - v.y).abs() <= 1e-14
  claim (found.z * v.length() - v.z).abs() <= 1e-14
}
