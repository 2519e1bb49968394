// The postal clerk's word on the parcel in hand.
import ./advice { Tip }
import ./courier
import ./parcels { Parcel }
import ./unit_switch
import ./voyage { Voyage }
import ./wording

pub view Note() {
  <section class="note panel" tabindex="-1">
    <h2>"The clerk says"</h2>
    <p class="remark" role="status">
      {
        courier.ended_voyage.map(it => wording.remark(it, unit_switch.chosen))
          else parcels.brief(courier.parcel)
      }
    </p>
    // A tip is about the plan that was tossed, so it goes once that has been changed.
    if courier.ended_voyage is some(voyage)
        and voyage.plan == courier.plan
        and not voyage.is_delivered() {
      <Advice miss={voyage}/>
    }
    if courier.ended_voyage is some(voyage) and voyage.is_delivered() { <NextParcel/> }
  </section>
}

view Advice(miss: Frozen<Voyage>) {
  var tip: Tip? = none

  if @tip is some(tip) {
    <p class="tip" id="tip">{tip.words()}</p>
    <button
      class="small"
      autofocus
      aria-describedby="tip"
      on.click={courier.adopt(tip.applied(miss.parcel, miss.plan))}
    >
      "Set it for me"
    </button>
  } else {
    <button class="small" on.click={@tip = advice.tip_for(miss)}>"Ask for a tip"</button>
  }
}

view NextParcel() {
  live waiting = Parcel.all.filter(parcel => courier.histories.about(parcel).best is none)

  if @waiting.first() is some(parcel) {
    <button class="small" on.click={courier.pick_up(parcel)}>
      "Next parcel: {parcel.world.title}"
    </button>
  } else {
    <p class="tip">"That's the whole round, and not a drop of fuel. Well sailed!"</p>
  }
}
