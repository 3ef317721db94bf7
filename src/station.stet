// The station file, in which a scheduler sets the sound codes, the rules and the clocks.
import json { Json }
import rate_limit
import ./clocks { HourClock }
import ./program_log { Rules }
import ./sound_codes { Codebook, Sound }

pub type StepLimit = Int where it >= 0

pub data Station {
  request_limit: rate_limit.WindowLimit,
  codebook: Codebook,
  rules: Rules,
  max_steps_back: StepLimit,
  clocks: List<HourClock>,
}

pub data InvalidStation { message: Text }

data StationFile is Json {
  request_limit: RequestLimit,
  tempos: List<Text>,
  voices: List<Text>,
  sound_codes: Map<Text, Sound>,
  rules: Rules,
  max_steps_back: StepLimit,
  clocks: List<HourClock>,
}

// These ranges are the ones that `rate_limit.WindowLimit` can hold.
type RequestCount = Int where 1 <= it <= 0x7fff_ffff
type WindowSeconds = Int where 1 <= it <= 31_622_400

data RequestLimit is Json { requests: RequestCount, seconds: WindowSeconds }

pub fn parse(contents: [u8]) -> Station {
  // Each setting is the one in the file.
  claim if succeeds {
    any json.decode_strict<StationFile>(source) returned file {
      source == contents
        and result.rules == file.rules
        and result.max_steps_back == file.max_steps_back
        and result.codebook.sounds == file.sound_codes
        and result.clocks == file.clocks
        and result.request_limit.n == file.request_limit.requests
        and result.request_limit.per == Duration.from_seconds(file.request_limit.seconds)
    }
  }

  // Strict reading refuses a misspelled name, and a sound code that's defined twice.
  file = json.decode_strict<StationFile>(contents) catch e {
    fail InvalidStation { message: "{e}" }
  }

  codebook = Codebook(file.tempos, file.voices, file.sound_codes) catch e {
    fail InvalidStation {
      message: "sound code \"{e.code}\" has a tempo or a voice that isn't in \"tempos\" or \"voices\"",
    }
  }

  if clocks.find_unused(file.clocks) is some(at) {
    fail InvalidStation {
      message: "\"clocks[{at}]\" gets no hour, since an hour follows the first clock that covers it",
    }
  }

  RequestLimit { requests, seconds } = file.request_limit
  Station {
    request_limit: rate_limit.WindowLimit { n: requests, per: Duration.from_seconds(seconds) },
    codebook,
    rules: file.rules,
    max_steps_back: file.max_steps_back,
    clocks: file.clocks,
  }
}
