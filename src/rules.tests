import ./samples { permit }

test "only a listed use is permitted" {
  rules = Rules { uses: [permit(:meat, [:meat, :neutral])] }
  status = each(Status.all)
  food = each(Food.all)
  expect rules.permits("oven", status, food) == (status == :meat and food != :dairy)
  expect not rules.permits("warmer", status, food)
}
