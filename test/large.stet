// Cuts patches from meshes of a million faces or more, checks their sizes, and prints the times.

import math { tau }
import random
import stickers { Anchor, Axis, Face, Patch, Projector, Surface, Vec3, Width, Wrap }
import vectors { vec3 }

data Mesh { positions: List<Vec3> = [], faces: List<Face> = [] }

fn hills(n: Int, height: F64 = 9.0) -> Mesh {
  var mesh = Mesh {}
  for j in 0..=n {
    for i in 0..=n {
      at = mesh.positions.size
      mesh.positions.push(
        vec3(F64(i), F64(j), height * (F64(i) / 20.0).sin() * (F64(j) / 30.0).cos())
      )
      if i == n or j == n { continue }
      mesh.faces.extend([[at, at + 1, at + n + 2], [at, at + n + 2, at + n + 1]])
    }
  }

  mesh
}

// All of its faces meet at one vertex.
fn cone(n: Int) -> Mesh {
  var mesh = Mesh { positions: [vec3(0.0, 0.0, 1.0)] }
  for i in 0..n {
    angle = tau * F64(i) / F64(n)
    mesh.positions.push(vec3(angle.cos(), angle.sin(), 0.0))
    mesh.faces.push([0, 1 + i, 1 + (i + 1) % n])
  }

  mesh
}

// All of its faces meet at one edge, and every other one is flipped.
fn book(n: Int) -> Mesh {
  var mesh = Mesh { positions: [vec3(0.0, 0.0, 0.0), vec3(1.0, 0.0, 0.0)] }
  for i in 0..n {
    mesh.positions.push(vec3(0.0, 1.0, F64(i) / F64(n)))
    mesh.faces.push(if i % 2 == 0 { [0, 1, 2 + i] } else { [1, 0, 2 + i] })
  }

  mesh
}

// Lists each face again, for its other side.
fn two_sided(take mesh: Mesh) -> Mesh {
  mesh.faces.append(mesh.faces.map(([a, b, c]) => [c, b, a]))
  mesh
}

// Its cells are about 1 by 1, and there are n of them each way.
fn pipe(n: Int) -> Mesh {
  var mesh = Mesh {}
  for j in 0..=n {
    for i in 0..n {
      (angle, radius) = (tau * F64(i) / F64(n), F64(n) / tau)
      mesh.positions.push(vec3(radius * angle.cos(), radius * angle.sin(), F64(j)))
      (at, next) = (j * n + i, j * n + (i + 1) % n)
      if j < n {
        mesh.faces.extend([[at, next, next + n], [at, next + n, at + n]])
      }
    }
  }

  mesh
}

// Gives each face three vertices of its own.
fn split(whole: Mesh) -> Mesh {
  var mesh = Mesh {}
  for face in whole.faces {
    at = mesh.positions.size
    for vertex in face { mesh.positions.push(whole.positions[vertex]) }
    mesh.faces.push([at, at + 1, at + 2])
  }

  mesh
}

// Shifts each coordinate by up to `limit`, either way.
fn shaken(take mesh: Mesh, limit: F64) -> Mesh {
  var rng = random.new(1)
  for edit position in mesh.positions {
    position = position.map(coordinate => coordinate + limit * (2.0 * rng.float() - 1.0))
  }

  mesh
}

fn timed<T: Owned, E>(label: Str, work: fn() -> T fails E) -> T fails E {
  began = Clock.monotonic()
  answer = work()
  Console.print("{label}: {Clock.monotonic() - began}")
  answer
}

fn prepare(name: Str, mesh: Mesh) -> Surface {
  timed("prepare {name} of {mesh.faces.size} faces", () => Surface.new(mesh.positions, mesh.faces))
}

fn cut(surface: Surface, start: Anchor, size: F64) -> Patch {
  projector = Projector {
    center: surface.position(start),
    direction: vec3(0.0, 0.0, -1.0),
    up: vec3(0.0, 1.0, 0.0),
    width: size,
    height: size,
    depth: size,
  }

  timed("  cut a box of size {size}", () => stickers.cut(surface, start, projector))
}

fn wrap(surface: Surface, start: Anchor, width: Width, height: F64) -> Patch {
  axis = Axis { point: vec3(0.0, 0.0, 0.0), direction: vec3(0.0, 0.0, 1.0) }
  timed("  wrap a label of height {height}", () => {
    stickers.wrap(surface, start, Wrap { axis, width, height, depth: 1.0 })
  })
}

fn check_sizes(patch: Patch, vertices: Int, triangles: Int) {
  found = (patch.vertices.size, patch.triangles.size)
  if found != (vertices, triangles) { panic("expected {(vertices, triangles)}, but got {found}") }
}

// Checks how many first copies are left.
fn weld(mesh: Mesh, within: F64, expected: Int) -> Surface {
  surface = timed("weld {mesh.faces.size} loose faces within {within}", () => {
    Surface.welded(mesh.positions, mesh.faces, within)
  })

  var found = 0
  for face, vertices in surface.faces {
    for k, vertex in vertices {
      if vertex == mesh.faces[face][k] { found += 1 }
    }
  }

  if found != expected { panic("expected {expected} first copies, but got {found}") }
  surface
}

fn main() {
  land = prepare("hills", hills(1000))
  middle = timed("  find the nearest point", () => land.nearest(land.positions[500 * 1001 + 500]))
  check_sizes(cut(land, middle, 50.0), 51 * 51, 5000)
  whole = cut(land, middle, 1000.0)
  check_sizes(whole, 1001 * 1001, 2_000_000)
  moved = timed("  follow it", () => whole.follow(land.positions))
  if not moved.has(land.positions[0]) { panic("the patch should reach the corner") }

  corner = Anchor { face: 0, weights: [1.0, 0.0, 0.0] }
  check_sizes(cut(prepare("a cone", cone(1_000_000)), corner, 4.0), 1_000_001, 1_000_000)
  check_sizes(cut(prepare("a book", book(1_000_000)), corner, 4.0), 500_002, 500_000)

  // With a page that lies the other way, a path from inside one page leads to all that face up.
  var open_book = book(1_000_000)
  open_book.positions.push(vec3(0.0, -1.0, 0.0))
  open_book.faces.push([1, 0, 1_000_002])
  inside = Anchor { face: 0, weights: [0.25, 0.25, 0.5] }
  check_sizes(cut(prepare("an open book", open_book), inside, 4.0), 500_003, 500_001)

  cloth = prepare("two-sided hills", two_sided(hills(1000)))
  check_sizes(cut(cloth, middle, 1000.0), 1001 * 1001, 2_000_000)

  round = prepare("a pipe", pipe(1000))
  halfway = Anchor { face: 1_000_000, weights: [1.0, 0.0, 0.0] }
  check_sizes(wrap(round, halfway, :length(50.0), 50.0), 51 * 51, 5000)

  // The gap leaves the edges at the back bare, and nicks the diagonals on both sides of them.
  check_sizes(wrap(round, halfway, :all_round, 1000.0), 1001 * 1001 + 2000, 2_002_000)

  loose = split(hills(1000))
  welded = timed("weld hills of {loose.faces.size} loose faces", () => {
    Surface.welded(loose.positions, loose.faces)
  })

  check_sizes(cut(welded, middle, 1000.0), 1001 * 1001, 2_000_000)

  grid = shaken(split(hills(1000, height: 0.0)), 1e-7)
  check_sizes(cut(weld(grid, 1e-6, 1001 * 1001), middle, 1002.0), 1001 * 1001, 2_000_000)

  // No distance, however large or small, may crowd the search.
  _ = weld(grid, 0.999, 1001 * 1001)
  _ = weld(grid, 1e50, 1)
  _ = weld(grid, 5e-324, 6_000_000)
}
