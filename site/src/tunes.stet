// The tones that each move sounds.
import ./round { Move, Round }

// A tone slides between two pitches, which are in hertz. It lasts until the next one starts.
pub data Tone { from: F64, to: F64, seconds: F64, is_harsh: Bool = false }

// A pentatonic scale in semitones, which the round climbs with each balanced turn.
const scale = [0, 2, 4, 7, 9, 12, 14, 16, 19, 21]

const hee = Tone { from: 620.0, to: 820.0, seconds: 0.22, is_harsh: true }
const haw = Tone { from: 260.0, to: 170.0, seconds: 0.38, is_harsh: true }

fn chime(semitones: Int, seconds: F64) -> Tone {
  pitch = 392.0 * (F64(semitones) / 12.0).exp2()
  Tone { from: pitch, to: pitch, seconds }
}

// The round is as the move has left it.
pub fn tune_for(move: Move, round: Round) -> List<Tone> {
  match move {
    :draw | :peek => [Tone { from: 220.0, to: 440.0, seconds: 0.07 }]
    :choose_hunch(_) | :clear_hunch => [chime(12, 0.05)]
    :place(_) if round.phase == :walked => [hee, haw, hee, haw]
    :place(_) => [chime(scale[round.turns.size - 1], 0.35)]
    :call if round.call == :wrong => [chime(7, 0.15), chime(4, 0.15), chime(0, 0.4)]
    :bank | :call => scale[..round.turns.size].map(step => chime(step, 0.07)) + [chime(24, 0.4)]
  }
}
