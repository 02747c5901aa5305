// What's shown in place of a chart that would be empty, or would have to break a rule.
import icons { Icon }
import ../plan/trouble { roomier_risers, trouble_of }
import ../rules/choir { Choir }
import ../screens
import ../state

pub view NoChart(choir: Choir) {
  live trouble = trouble_of(choir)

  <div class="empty" role="alert">
    <Icon name={icons.triangle_alert}/>
    <h2>"Not everyone has a place yet"</h2>
    <p>{@trouble.message()}</p>
    if state.is_told {
      <p>"The told chart is kept, unless you change the risers or the formation."</p>
    }
    <div class="row">
      if roomier_risers(choir) is some(larger) {
        <button class="primary" on.click={state.change(:resize(larger.rows, larger.columns))}>
          "Use {larger.rows.with_noun("row", "rows")} of {larger.columns}"
        </button>
      }
      if @trouble == :split_sections {
        <button on.click={state.change(:set_formation(:mixed))}>"Use a mixed formation"</button>
      }
    </div>
  </div>
}

pub view NoSingers() {
  <div class="empty">
    <Icon name={icons.users}/>
    <h2>"The risers are empty"</h2>
    <p>"Enter your singers, and they'll be arranged for you."</p>
    <button class="primary" on.click={screens.open(:singers)}>"Enter singers"</button>
  </div>
}
