import ./samples { listed, number, numbers }

fn net_of(rain: Str, method: LossMethod, loss: Str) -> Text {
  listed(net_rain(numbers(rain), method, number(loss)))
}

test net_of {
  "3 0 0.5 2", :constant, "1"       => "2 0 0 1"
  "3 0 0.5 2", :constant, "9"       => "0 0 0 0"
  "0 1 0 3 1", :initial, "2.5"      => "0 0 0 3/2 1"
  "0 1 0 3 1", :initial, "9"        => "0 0 0 0 0"
  "3 0 0.5 2", :proportional, "1/3" => "2 0 1/3 4/3"
  "3 0 0.5 2", :proportional, "1"   => "0 0 0 0"
}

test "no loss leaves the rain as it is" {
  expect net_of("3 0 1/7", each(LossMethod.all), "0") == "3 0 1/7"
}

test "only a share has an upper limit" {
  method = each(LossMethod.all)
  expect method.allows(number("1"))
  expect method.allows(number("1.001")) == (method is not :proportional)
}

fn loss_for(rain: Str, method: LossMethod, depth: Str) -> Text {
  least_loss(numbers(rain), method, number(depth)).exact_text()
}

test loss_for {
  "3 1 5 0 0.2", :constant, "4" => "2"
  "3 3 3", :constant, "1"       => "8/3"
  "1 3 1", :initial, "2.5"      => "5/2"
  "4 2", :proportional, "2.75"  => "13/24"
  "2 0 3", :constant, "0"       => "3"
  "2 0 3", :initial, "0"        => "5"
  "2 0 3", :proportional, "0"   => "1"
}

test "there's no loss if all of the rain ran off, or none fell" {
  expect loss_for("2 0 3", each(LossMethod.all), each("5", "5.1")) == "0"
  expect loss_for("0 0", each(LossMethod.all), each("0", "1")) == "0"
}

test "the loss leaves exactly the depth, and a smaller one leaves more" (
  sevenths: List<u8>,
  method: LossMethod,
  share: u8,
) {
  rain = sevenths.map(depth => number("{depth}/7"))
  depth = add_up(rain).multiplied_by(number("{share}/255"))
  loss = least_loss(rain, method, depth)
  expect add_up(net_rain(rain, method, loss)).compare(depth) == 0

  smaller = loss.multiplied_by(number("0.999999"))
  expect loss.sign() == 0 or add_up(net_rain(rain, method, smaller)).compare(depth) > 0
}
