// The sound codes that a station has defined, and the tempo band and voice type that each stands
// for.
import json { Json }

pub data Sound is Json { tempo: Text, voice: Text }

pub type Codebook { pub readonly sounds: Map<Text, Sound> }

// A code's tempo or voice type isn't one of those that the station listed.
pub data UnlistedSound { code: Text }

// The station lists its tempos and voice types because a misspelled one would count as a different
// sound, and so let a run go on for too long.
pub fn Codebook.new(tempos: [Text], voices: [Text], sounds: Map<Text, Sound>) -> Codebook {
  claim succeeds == every _, sound in sounds { tempos.has(sound.tempo) and voices.has(sound.voice) }
  claim if succeeds { result.sounds == sounds }

  for code, sound in sounds {
    if not tempos.has(sound.tempo) or not voices.has(sound.voice) { fail UnlistedSound { code } }
  }

  Codebook { sounds }
}

// The text has to match a code exactly, in case and in spacing.
pub fn Codebook.read(self, text: Str) -> Sound? {
  claim every code, sound in @sounds {
    if code == text { result == sound }
  }

  claim if result is not none { @sounds.has(text) }

  @sounds.get(text)
}
