import ./samples { road_with }

fn small_world() -> Road {
  var world = road_with([(9, 12), (10, 25), (11, 12)], [(13, 0, 10), (20, 1, 55), (71, 2, 10)])
  world.spots[30].roadside = :billboard(30)
  world
}

test "the panorama has hills, statues, billboards and plots, each over its own mile" {
  expect panorama(small_world(), [40]).lines() == [
    ` 50 ft                    (P)`,
    `                           |`,
    `                           |         #`,
    `                 -         |         #`,
    `                /:\>L<     |         #         $                             [B`,
    `  0 ft ________/:::\___________________________________________________________`,
    `  mile 0    5    10   15   20   25   30   35   40   45   50   55   60   65   70`,
  ]
}

test "a billboard is drawn at its own height, and a statue beside it doesn't cover it" {
  var world = road_with([], [(3, 0, 20)])
  world.spots[0].roadside = :billboard(10)
  world.spots[4].roadside = :billboard(39)
  expect panorama(world, []).lines().map(each => each.first_bytes(13))
    == [`           #`, `         >L#`, `       #  |#`, `  0 ft ______`, `  mile 0    5`]
}

test "the strips show who captures each mile, and where a statue is seen from" {
  expect territory(small_world()).lines() == [
    "east > PPPPLLLLLLLLLPPPPPPPBBBBBBBBBBBBBBBBBBBBBBBBBBBBBBBBBBBBBBBBBBBBBBBBBBB.",
    "west < ..............LLLLLLLPPPPPPPPPPPPPPPPPPPPPPPPPPPPPPPPPPPPPPPPPPPPPPPPPPP",
  ]
  expect visibility(small_world(), 20)
    == "  seen oooo......oooooooooo^oooooooooo..........ooooooooooooooooooooooooooooooo"
}

test "a crowd of ten or more is a plus" {
  crowd = List.filled(10, Traveler { heading: :west, hungry_at: 1 })
  lines = hunger(crowd + crowd[..9].map(_ => Traveler { heading: :east, hungry_at: 0 }))
    .lines()
    .map(each => each.first_bytes(10))
  expect lines == ["east > 9..", "west < .+."]
}

test "any road fits in 80 columns" (world: Road, for_sale: [Mile]) {
  expect panorama(world, for_sale).lines().all(each => each.size < 80)
}
