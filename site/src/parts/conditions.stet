// The choosers for the weather and the occasion.
import icons { Icon }
import ../rules/kinds { Occasion, Weather }
import ./choices { OneOf }

pub table weather_icon(weather: Weather) -> icons.Drawing {
  :hot   => icons.sun
  :mild  => icons.cloud_sun
  :cool  => icons.wind
  :cold  => icons.snowflake
  :rainy => icons.cloud_rain
}

table occasion_icon(occasion: Occasion) -> icons.Drawing {
  :work   => icons.briefcase
  :casual => icons.coffee
  :dressy => icons.sparkles
}

pub view WeatherChoice(legend: Str, chosen: Weather, on.choose: Weather) {
  <OneOf
    class="conditions"
    legend={legend}
    options={Weather.all}
    chosen={chosen}
    on.choose={on.choose(value)}
  >
    view label(weather) { <Icon name={weather_icon(weather)}/> {weather.label} }
  </OneOf>
}

pub view OccasionChoice(chosen: Occasion, on.choose: Occasion) {
  <OneOf
    class="conditions"
    legend="Occasion"
    options={Occasion.all}
    chosen={chosen}
    on.choose={on.choose(value)}
  >
    view label(occasion) { <Icon name={occasion_icon(occasion)}/> {occasion.label} }
  </OneOf>
}
