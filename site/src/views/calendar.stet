import icons { Icon }
import ../rules/game { Game }
import ../rules/resting { Weather }

// The days until the market, each with its weather.
pub view Calendar(game: Game) {
  <ol class="calendar" aria-label="The days until market">
    for day, weather in game.forecast key day {
      <li class.past={day < game.day} aria-current={if day == game.day { "date" } else { "false" }}>
        <WeatherIcon weather={weather}/>
        <b>{game.weekday(day).first_bytes(3)}</b>
        <small>"shade +{weather.shade_worth}"</small>
      </li>
    }
    <li class="market"><Icon name={icons.store}/><b>"Sat"</b><small>"market"</small></li>
  </ol>
}

view WeatherIcon(weather: Weather) {
  <span class="weather-{weather.name}" role="img" aria-label={weather.name}>
    match weather {
      :cloudy => <Icon name={icons.cloud}/>
      :sunny => <Icon name={icons.sun}/>
      :scorching => <Icon name={icons.thermometer_sun}/>
    }
  </span>
}
