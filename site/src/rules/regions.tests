import ./grid { cell_at, columns }

fn regions_of(floor: [(Int, Int, Ground)]) -> Regions {
  var ground = List.filled(cell_count, Ground.rock)
  for (x, y, kind) in floor { ground[cell_at(x, y)] = kind }
  Regions(ground)
}

test "cells that share a side are one region, and cells that share a corner are two" {
  floors = regions_of([(5, 5, :tunnel), (6, 5, :tunnel), (7, 6, :tunnel)]).floors()
  expect floors.values() == [[cell_at(5, 5), cell_at(6, 5)], [cell_at(7, 6)]]
}

test "a chamber divides a tunnel" {
  expect regions_of([(5, 5, :tunnel), (6, 5, :chamber), (7, 5, :tunnel)]).floors().size == 3
}

test "a row's end doesn't join the start of the next" {
  expect regions_of([(columns - 1, 5, :tunnel), (0, 6, :tunnel)]).floors().size == 2
}
