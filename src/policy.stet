// The grid-wide numbers that the operator chooses.
import settings
import ./fading { Fade }
import ./units { Percent }

pub data Policy { fade: Fade }

fn read_fade(text: Str) -> Fade? { Fade.of(try Percent.read(text)) }

pub fn from_settings() -> Policy {
  fade = settings.parsed("DAILY_FADE", read_fade, "a percentage from 0.01 to 100") else 10
  Policy { fade }
}
