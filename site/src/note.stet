// The postal clerk's word on the parcel in hand.
import ./courier
import ./parcels
import ./wording

pub view Note() {
  <section class="note panel">
    <h2>"The clerk says"</h2>
    <p class="remark" role="status">
      if courier.landed is some(voyage) {
        {wording.remark(voyage)}
      } else {
        {parcels.brief(courier.parcel)}
      }
    </p>
  </section>
}
