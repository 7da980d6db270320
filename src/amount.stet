// Numbers of bytes, as people write and read them.
import printf
import settings

// In the catalog, this is a number of bytes, or a text such as "50MB" or "1.5 GiB".
pub data Amount { bytes: Size }

pub Amount is Shown, FromText {
  is_number = true
  misfit = `must be a number of bytes, or a size such as "50MB"`

  fn text(self) -> Text { "{@bytes}" }

  fn read(text: Str) -> Amount? {
    Amount { bytes: try Size.of(try settings.SizeBase.decimal.parse_size(text)) }
  }
}

pub fn show(bytes: Int) -> Text { printf.format_size(bytes, :decimal) }

test "an amount has an optional unit" {
  expect Amount.read("0") == Amount { bytes: 0 }
  expect Amount.read("50MB") == Amount { bytes: 50_000_000 }
  expect Amount.read("1.5 KiB") == Amount { bytes: 1536 }
  expect Amount.read(each("", "-1", "0.5", "lots", "999PB")) is none
}
