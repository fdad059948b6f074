import ./samples { listed, number, numbers }

fn net_of(rain: Str, method: LossMethod, loss: Str) -> Text {
  listed(net_rain(numbers(rain), method, number(loss)))
}

test net_of {
  "3 0 0.5 2", :constant, "1"       => "2 0 0 1"
  "3 0 0.5 2", :constant, "9"       => "0 0 0 0"
  "0 1 0 3 1", :initial, "2.5"      => "0 0 0 3/2 1"
  "0 1 0 3 1", :initial, "9"        => "0 0 0 0 0"
  "3 0 0.5 2", :proportional, "1/3" => "2 0 1/3 4/3"
  "3 0 0.5 2", :proportional, "1"   => "0 0 0 0"
}

test "no loss leaves the rain as it is" {
  expect net_of("3 0 1/7", each(LossMethod.all), "0") == "3 0 1/7"
}

test "only a share has an upper limit" {
  method = each(LossMethod.all)
  expect method.allows(number("1"))
  expect method.allows(number("1.001")) == (method is not :proportional)
}
