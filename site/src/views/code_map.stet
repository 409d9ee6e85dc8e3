// The modules by area, showing who is changing each, and which the sketched pick would change.
import ../standup
import ../team { Area, Module, Person, knows }
import ../words { listed }

pub view CodeMap() {
  <section class="panel" aria-labelledby="code-title">
    <header>
      <h2 id="code-title">"Who's in the code"</h2>
      <p>"Dots show who can review"</p>
    </header>
    <div class="areas">
      for area in Area.all {
        <div class="area">
          <h3>{area.label}<Experts area={area}/></h3>
          <ul>
            for module in Module.all if module.area == area { <ModuleTile module={module}/> }
          </ul>
        </div>
      }
    </div>
  </section>
}

view Experts(area: Area) {
  live experts = Person.all.filter(person => knows(person, area))
  live label = "Known by {listed(@experts.map(person => Text(person.first_name)))}"

  <span class="experts" role="img" tabindex="0" aria-label={@label} data-tip={@label}>
    for person in @experts { <span class="dot person-{person.name}"></span> }
  </span>
}

view ModuleTile(module: Module) {
  live editor = Person.all.first_where(person => {
    standup.board.jobs.get(person) is some(job) and job.ticket.touches.has(module)
  })

  if @editor is some(person) {
    <li class="in-use person-{person.name}">
      <code>{module.name}</code>" "<span>{person.first_name}</span>
    </li>
  } else {
    <li class.would-change={standup.preview is some(pick) and pick.ticket.touches.has(module)}>
      <code>{module.name}</code>
    </li>
  }
}
