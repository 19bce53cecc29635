import ../state/hairdo

// The count of whorls and partings on the whole ball. Its total is worked out, like the rest.
pub view Tally() {
  live whorls = hairdo.coat.count(:whorl)
  live partings = hairdo.coat.count(:parting)

  <p class="tally">
    <span class="whorls"><b>{@whorls}</b>" whorls"</span>
    <i>" − "</i>
    <span class="partings">
      <b>{@partings}</b>if @partings == 1 { " parting" } else { " partings" }
    </span>
    <i>" = "</i>
    <span><b>{@whorls - @partings}</b>" always"</span>
  </p>
}
