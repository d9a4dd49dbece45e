// A card for each giraffe, and one for each shape.
import ./lure_handle { LureIcon }
import ./paint/guides
import ./rules/game { craving }
import ./rules/giraffe { Giraffe }
import ./rules/outgrown
import ./rules/shapes { Plot }
import ./session
import ./words

// The judging is only done again when these change, and not on every tick.
live twigs = session.play.grove.twigs
live growth = session.play.growth

pub view Cards() {
  <div class="cards">
    <ul class="herd" aria-label="The giraffes">
      for animal in session.play.herd key animal.member { <GiraffeCard animal={animal}/> }
    </ul>
    <ul class="plots" aria-label="The shapes">
      for plot in session.play.site.plots() key plot.x { <PlotCard plot={plot}/> }
    </ul>
  </div>
}

view GiraffeCard(animal: Giraffe) {
  member = animal.member
  eaten = session.play.grove.meals.of(member)
  lure = craving(member, session.play.day)
  is_troubled = animal.activity == :sulking or animal.is_raiding(session.play.grove)

  <li class="giraffe giraffe-{member.name}">
    <div class="heading">
      <h2>{member.title}</h2>
      <small class="reach">
        "{member.role}, to {words.meters(animal.neck(session.play.growth).highest())}"
      </small>
      <span class="craving lure-{lure.name}" role="img" aria-label="Wants {lure.name}">
        <LureIcon lure={lure}/>
      </span>
    </div>
    <div class="progress">
      <span class="leaves" aria-hidden="true">
        for bite in 0..member.meal { <i class.eaten={bite < eaten}></i> }
      </span>
      <span class="count">"{eaten}/{member.meal}"</span>
    </div>
    <p class="doing" class.troubled={is_troubled}>{words.doing(session.play, animal)}</p>
  </li>
}

view PlotCard(plot: Plot) {
  live verdict = plot.judge(@twigs)
  live shortfall = outgrown.shortfall(plot, @twigs, @growth)
  live warning = outgrown.warning(plot, @twigs, @growth)
  live mark = session.play.site.mark()

  corners = guides.outline_of(plot.shape).map(point => "{point.x},{-point.y}").join(" ")

  <li class="plot" class.finished={@verdict.likeness() >= @mark}>
    <div class="heading">
      <svg viewBox="-540 -760 1080 760" aria-hidden="true">
        <path d={if plot.trees.size == 1 { "M0 0V-600" } else { "M-300 0V-600M300 0V-600" }}/>
        <polygon points={corners}/>
      </svg>
      <h2>{plot.shape.title()}</h2>
    </div>
    <div class="progress">
      <div class="gauge" aria-hidden="true">
        <span style.width="{@verdict.likeness()}%"></span>
        <i style.left="{@mark}%"></i>
      </div>
      <span class="likeness"><b>"{@verdict.likeness()}"</b>"/{@mark}%"</span>
    </div>
    <p class="work">{words.work_left(@verdict)}</p>
    if @shortfall is some(shortfall) { <p class="outgrown">{words.shortfall(shortfall)}</p> }
    if @warning is some(warning) { <p class="outgrowing">{words.warning(warning)}</p> }
  </li>
}
