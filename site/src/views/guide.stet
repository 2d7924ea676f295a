// The line of advice above the stages.
import icons { Icon }
import ../bench
import ../rules/advice { Advice, advise }
import ../rules/lettering { letter, letters }
import ../rules/picture { Picture }
import ../visit

pub view Guide() {
  <p class="guide" role="status">
    <Icon name={icons.lightbulb}/>
    <span>{in_words(advise(visit.game, visit.evidence, bench.chosen))}</span>
  </p>
}

table welcome(picture: Picture) -> Str {
  :sailboat    => "Both stacks are clear mica. Drag a ring to turn the filters, and watch your stack change. Then take a snapshot to light up the hidden one, and make yours match it."
  :tulip       => "Three of these flakes overlap. Read each one where it lies alone, beside its letter. Start with a snapshot."
  :fish        => "Now you have a test flake, one sheet thick. It tells a grain from the one 90° away, so from here on that counts. Start with a snapshot or two without it."
  :butterfly   => "Without the test flake, crossed filters show the same colors after a turn of 90°, so don't spend a snapshot on that."
  :hummingbird => "Seven flakes, and four snapshots. Try a setting on your own stack before you spend one on it."
  :peacock     => "Nine flakes, and only three snapshots. That's enough, if you spread your angles and bring in the test flake early."
}

fn doubt_about(flakes: [Int]) -> Text {
  "Flakes {letters(flakes)} match so far, but one may be 90° out where they overlap."
}

fn in_words(advice: Advice) -> Text {
  match advice {
    :take_first_snapshot => match visit.opened {
      :ours(picture) => welcome(picture)
      :made(_) => "Someone has hidden this window for you. Three snapshots are enough, if you spread your angles and bring in the test flake early."
    }
    :line_up(flake, snapshot) => {
      setting = visit.game.snapshots[snapshot]
      "Hidden {letter(flake)} is black in snapshot {snapshot + 1}, so its grain lines up with a filter, at {setting.bottom}° or {setting.top}°. Stroke your {letter(flake)} that way, or use its slider."
    }
    :match_color(flake, snapshot) => "Your {letter(flake)} doesn't match snapshot {snapshot + 1}. Change its sheets to get the right color, and turn its grain to get the right brightness."
    :follow_test_flake(flake, snapshot) => "Your {letter(flake)} doesn't match snapshot {snapshot + 1}. The test flake adds a sheet along a grain and takes one away across it. If your thickness is right, your grain may be 90° out."
    :move_on(flake) => "That flake matches so far. Now choose flake {letter(flake)}."
    :mend_overlap(flakes) => "Flakes {letters(flakes)} match alone, but not where they overlap. Try turning one of their grains 90°."
    :mend_loose(flakes, loose) => "Flakes {letters(flakes)} match alone, but not where they overlap. Try other grains or sheets for {letters(loose)}."
    :use_test_flake(flake) => "Filters alone can't pin down {letter(flake)}. Turn them until your {letter(flake)} is bright. Then switch the test flake in, and take a snapshot to see which way its color shifts."
    :look_again(flake) => "Your {letter(flake)} matches, but so would another. Turn the filters a notch or two, and take a new snapshot."
    :light_overlap(flakes, setting) => "{doubt_about(flakes)} Take another snapshot, with crossed filters that light them together, as at {setting.bottom}° and {setting.top}°."
    :guess(flake) => "You're out of snapshots, and {letter(flake)} isn't pinned down. Your stack matches all that you've seen, so try lifting the veil."
    :guess_overlap(flakes) => "{doubt_about(flakes)} You're out of snapshots, so a try is a guess."
    :guess_again => "Your stack matches your snapshots, but another test would tell it from the hidden one. Try other grains or sheets that match too."
    :unveil => "Every flake is pinned down, and your stack matches every snapshot. Lift the veil!"
  }
}
