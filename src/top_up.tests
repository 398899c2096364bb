import ./level { level_of }
import ./plans { corridor }

test "the least energy gets the bat over the hungriest stretch, wherever that comes" {
  (plan, least) = each(
    (corridor(20, []), 20 * 8 + 1),
    (corridor(93, []), 93 * 8 + 1),
    (corridor(30, [12]), 10 * 8 + 1),
    (corridor(60, [12]), 60 * 8 - 270 + 1),
    (corridor(150, [3, 4, 5, 6, 7]), 8 + 1),
  )
  expect least_energy(level_of(plan)) == least
}
