// One shipment's weight certificate, to read or to print for the driver.
import icons { Icon }
import locale
import ../../share/weights { kg }
import ../../share/wording { shipment_number }
import ../../src/shipments
import ./layout { Shell }
import ./rotor { Rotor }

view CertificateScreen(
  number: Int,
  sequence: Int,
) at "/orders/{number}/shipments/{sequence}" in Shell {
  live shown = await Server.shipments.certificate(number, sequence)
  live title = "Weight certificate {shipment_number(number, sequence)}"

  <title>{@title}</title>
  <header>
    <h1>{@title}</h1>
    <div class="row actions">
      <a class="button" href="/orders/{number}">"Order {number}"</a>
      <button class="primary" on.click={Window.print()}><Icon name={icons.printer}/>"Print"</button>
    </div>
  </header>
  <dl class="particulars">
    <Particular label="Wind farm" text={@shown.site}/>
    <Particular label="Buyer" text={@shown.buyer}/>
    <Particular label="Model" text={@shown.model}/>
    <Particular label="Design weight" text={kg(@shown.nominal)}/>
    <Particular label="Shipped" text={locale.date_time(@shown.shipped_at, time_style: :long)}/>
    <Particular label="Shipped by" text={@shown.shipper}/>
    <Particular
      label="Consignment"
      text={if @shown.consignment.is_blank() { "None" } else { @shown.consignment }}
    />
  </dl>
  <ol class="certified">
    for set in @shown.sets {
      <li>
        <h2>"Set {set.position}"</h2>
        <Rotor pair={set.pair} blades={set.blades} allowed={set.allowed}/>
      </li>
    }
  </ol>
  <p class="total">
    "{@shown.blade_count.with_noun("blade", "blades")} shipped, weighing {kg(@shown.total_weight)}"
  </p>
}

view Particular(label: Str, text: Str) { <div><dt>{label}</dt>" "<dd>{text}</dd></div> }
