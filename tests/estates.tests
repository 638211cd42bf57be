// Random points sorted into random parcels, and compared with the model.

import gridpoints { GridPoint, Shares }
import random { Rng }
import ./fields
import ./model { Field, Figure, Site, Spot }
import ./scenes { Scene }

fn uncut(shape: Figure) -> Field { Field { shape, cut_outs: [] } }

// Tiles the whole scene with squares and triangles, in a random order.
fn random_tiles(edit rng: Rng) -> List<Field> {
  side = [6, 9][rng.below(2)]
  var tiles = List<List<Spot>>()
  for x in -scenes.reach..scenes.reach by side {
    for y in -scenes.reach..scenes.reach by side {
      square = [(x, y), (x + side, y), (x + side, y + side), (x, y + side)].map(corner => Spot {
        x: corner.0,
        y: corner.1,
      })

      [a, b, c, d] = square else panic("there are four")
      match rng.below(3) {
        0 => tiles.push(square)
        1 => tiles.append([[a, b, c], [a, c, d]])
        else => tiles.append([[a, b, d], [d, c, b]])
      }
    }
  }

  rng.shuffle(edit tiles)
  tiles.map(corners => uncut(:polygon(corners)))
}

// Tiles with gaps between them, and cut-outs that are parcels too, often meet on the outer fence.
fn random_estate(edit rng: Rng) -> List<Field> {
  var parcels = random_tiles(edit rng)
  parcels.truncate(rng.below(parcels.size))
  for _ in 0..rng.below(3) { parcels.push(uncut(fields.random_polygon(edit rng, 3))) }
  for _ in 0..rng.below(3) {
    field = fields.random_field(edit rng)
    parcels.append(field.cut_outs.first_items(rng.below(3)).map(uncut))
    parcels.push(field)
  }

  rng.shuffle(edit parcels)
  parcels
}

fn point_of(site: Site) -> GridPoint { GridPoint { column: site.column, row: site.row } }

fn sort(scene: Scene, parcels: [Field], sites: [Site]) -> Shares {
  shapes = parcels.map(parcel => fields.what_is_left(scene, parcel))
  Shares.of(scene.grid(), shapes, sites.map(point_of))
}

test "each parcel claims the points that the model gives it, in the order given" (seed: Int) {
  var rng = random.new(seed)
  (scene, parcels) = (scenes.random_scene(edit rng), random_estate(edit rng))
  var sites = scene.lattice.sites(scenes.reach + 1)
  for _ in 0..20 { sites.push(sites[rng.below(sites.size)]) }
  rng.shuffle(edit sites)

  var wanted = Shares { claimed: parcels.map(_ => List<GridPoint>()), unclaimed: [] }
  for site in sites {
    claimants = model.claimants(parcels, site.spot)
    for at in claimants { wanted.claimed[at].push(point_of(site)) }
    if claimants.is_empty() { wanted.unclaimed.push(point_of(site)) }
  }

  expect sort(scene, parcels, sites) == wanted
}

test "parcels that tile an estate are billed for each of its trees just once" (seed: Int) {
  var rng = random.new(seed)
  scene = scenes.random_scene(edit rng)
  sites = scene.lattice.sites(scenes.reach)
  shares = sort(scene, random_tiles(edit rng), sites)
  billed = shares.claimed.flat_map(share => share).sorted_by(point => (point.row, point.column))
  expect billed == sites.map(point_of) and shares.unclaimed == []
}

// With gaps between the tiles, many only touch at a corner. A tile's cut-out fills its hole again.
test "if no two parcels overlap, the bills add up to just the trees" (seed: Int) {
  var rng = random.new(seed)
  scene = scenes.random_scene(edit rng)
  var parcels = random_tiles(edit rng).filter(_ => rng.chance(0.6))
  for at in 0..parcels.size {
    if parcels[at].shape is :polygon([a, b, c, _]) and rng.chance(0.5) {
      side = c.x - a.x
      hole: Figure = if rng.chance(0.5) {
        :polygon([a, Spot { x: b.x, y: b.y + side / 3 }, c])
      } else {
        :disk(Spot { x: a.x + 3, y: a.y + 3 }, rng.below(3))
      }

      parcels[at].cut_outs.push(hole)
      parcels.push(uncut(hole))
    }
  }

  rng.shuffle(edit parcels)
  sites = scene.lattice.sites(scenes.reach + 1)
  shares = sort(scene, parcels, sites)
  listed = shares.claimed.flat_map(share => share) + shares.unclaimed
  expect listed.sorted_by(point => (point.row, point.column)) == sites.map(point_of)
}
