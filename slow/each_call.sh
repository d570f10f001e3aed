#!/bin/sh
# Proves and releases a program for each public call by itself, and one with all of them for each
# kind of payload. The claims that an importer has to prove, and those that it may use to do so,
# depend on both. Run it from the package's top. It takes a minute or two.

. test/importer/release.sh

calls='Plan.new|_ = plan
Plan.length|_ = plan.length()
Lateness.slip|_ = pace.Lateness { original: plan.length(), slipped: 0s }.slip()
Replay.new|_ = replay
Replay.next|_ = replay.next(now)
Replay.respond|replay.respond(pace.EventId { session: 0, index: 0 }, now)
Replay.status|_ = replay.status()
Replay.report|_ = replay.report(now)
Replay.speed|_ = replay.speed()
Replay.set_speed|replay.set_speed(2, now)
Replay.pause|replay.pause(now)
Replay.resume|replay.resume(now)
Replay.skip_to|replay.skip_to(pace.Target { at: Moment.epoch() }, now)
Replay.drop_next|_ = replay.drop_next(0, now)
Replay.live_time|_ = replay.live_time(Moment.epoch())
Replay.recorded_time|_ = replay.recorded_time(now)
Player.new|Console.print("made")
Player.set_speed|Show.set_speed(2)
Player.pause|Show.pause()
Player.resume|Show.resume()
Player.skip_to|Show.skip_to(pace.Target { at: Moment.epoch() })
Player.drop_next|_ = Show.drop_next(0)
Player.recorded_time|_ = Show.recorded_time()
Player.status|_ = Show.status()
Player.report|_ = Show.report()
play|live.play(Show, _ => {})'

payloads='int|Int|1
text|Text|"a"
float|F64|0.5
bytes|List<u8>|[1]
optional|Text?|none
variant|Step|:open("a")
record|Request|Request { step: :close, headers: Map(), body: Frozen.of("a") }'

# Prints a program from a payload's type, a payload and some statements.
program() {
  case $3 in *Show*) is_live=true ;; *) is_live=false ;; esac
  echo "import local/pace"
  if $is_live; then printf 'import local/pace/live\nlocked port Show = live.Player<%s>\n' "$1"; fi
  echo "pub type Step = open(Text) | close"
  echo "pub data Request { step: Step, headers: Map<Text, Text>, body: Frozen<Text> }"
  echo "fn main() {"
  echo "  events: List<pace.Event<$1>> = [pace.Event { at: Moment.epoch(), payload: $2 }]"
  echo "  plan = pace.Plan.new([events])"
  case $3 in *replay*)
    echo "  now = Clock.monotonic()"
    echo "  var replay = pace.Replay.new(plan, now)"
  esac

  if $is_live; then
    echo "  with Show = live.Player.new(plan) {"
    echo "$3" | sed 's/^/    /'
    echo "  }"
  else
    echo "$3" | sed 's/^/  /'
  fi

  echo "}"
}

for name in $(sed -n 's/^pub fn \([A-Za-z_.]*\).*/\1/p' plan.stet pace.stet live.stet); do
  statement=$(echo "$calls" | sed -n "s/^$name|//p")
  [ -n "$statement" ] || { echo "this script has no call of $name"; exit 1; }
  program Text '"a"' "$statement" | release "$(echo "$name" | tr A-Z. a-z_)"
done

echo "$payloads" | while IFS='|' read -r name type payload; do
  program "$type" "$payload" "$(echo "$calls" | cut -d'|' -f2)" | release "all_with_$name"
done
