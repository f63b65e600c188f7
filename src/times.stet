// Reads a time by its exact value, however a calculator wrote it.
import format
import json { Json, Number }

// Whole seconds from the start of the flight. It's always written in plain digits. The `where`
// rules nothing out. It's there to make this a type of its own, which can have its own way of being
// read from JSON, as a mere alias of Int can't.
pub type Time = Int where true

// Unlike an Int, this is read from any spelling of a whole number, such as 1.08e+06. But it also
// takes "5" in quotes, and calls 1.25e1 out of range, so an answer can't use it as it is.
type Whole = Decimal(0)

type Reading = whole(Int) | null | out_of_range | not_whole

pub Time is Json {
  fn put_to(self, edit out: json.Out, _: format.Levels) { out.put_int(self) }

  fn get_from<I: format.Reader of json.In>(edit input: I, _: format.Levels) -> Time? {
    match try input.json(written => some(read(written))) {
      :whole(time) => time
      :null => input.read_or_unfit(none, "is null")
      :out_of_range => input.read_or_unfit(none, "is out of range")
      :not_whole => input.read_or_unfit(none, "must be a whole number")
    }
  }
}

fn read(written: Str) -> Reading {
  if json.try_decode<Int>(written) is some(time) { return :whole(time) }
  number = Number.of(written) else return if written == "null" { :null } else { :not_whole }
  if json.try_decode<Whole>(written) is some(time) { return :whole(time.units) }
  if is_out_of_range(number) { :out_of_range } else { :not_whole }
}

fn is_out_of_range(number: Number) -> Bool {
  number.float() is none
    or number.compare(Number.from_int(Int.max_value())) == 1
    or number.compare(Number.from_int(Int.min_value())) == -1
}
