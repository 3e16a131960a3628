// A few figures about the berg, read from it as it moves.
import ./rules/berg { Berg }

pub view Gauges(berg: Berg) {
  <dl class="gauges">
    <Gauge name="Above water" reading={percent(berg.floe.share_above_water())}/>
    <Gauge name="Tilt" reading="{berg.floe.degrees_from_upright().to_fixed(0)}°"/>
    <Gauge name="Ice left" reading={percent(berg.share_left())}/>
    <Gauge name="Old waterlines" reading="{berg.stripes().size}"/>
  </dl>
}

view Gauge(name: Str, reading: Str) {
  <div><dt>{name}</dt><dd>{reading}</dd></div>
}

pub fn percent(share: F64) -> Text { "{(share * 100.0).round().to_int_clamped(0, 100)}%" }
