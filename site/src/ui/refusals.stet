// Tells the player why a change is refused.
import widgets/toasts
import ../game
import ../rules/changes { Change, Refusal }

pub fn apply_or_explain(change: Change) {
  game.apply(change) catch refusal { toasts.show(reason(refusal), kind: :warning, duration: 3s) }
}

pub table reason(refusal: Refusal) -> Str {
  :bad_arc(:bad_start)      => "An arc can't start at a basket."
  :bad_arc(:bad_end)        => "An arc can't end at a nest."
  :bad_arc(:same_stop)      => "An arc has to go somewhere else."
  :bad_arc(:too_far)        => "That's too far for one bounce."
  :bad_arc(:already_linked) => "That arc is already there."
  :nothing_to_move          => "That trampoline has gone."
  :peg_taken                => "That peg already has a trampoline."
  :nothing_to_set           => "That peg has no cog to set."
  :nobody_to_share          => "No hen has a route through this trampoline."
}
