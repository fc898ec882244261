// What callers and planners both use to make a call and record it.
import icons { Icon }
import ../../share/phone { Phones }
import ../../share/status { Outcome }

pub view PhoneLinks(phones: Phones) {
  <div class="row">
    <PhoneLink number={phones.main}/>
    if phones.other is some(other) { <PhoneLink number={other}/> }
  </div>
}

view PhoneLink(number: Str) {
  <a class="button dial" href={dial_link(number)}><Icon name={icons.phone}/>{number}</a>
}

// A plus sign in a hole would be escaped, which not every phone understands.
fn dial_link(number: Str) -> Href {
  if not number.has('+') { return "tel:{phone.digits(number)}" }

  // In +64 (0)21, the zero is only dialed in place of the country's code.
  "tel:+{phone.digits(number.replace("(0)", ""))}"
}

// The fields `outcome` and `note`, for a form.
pub view OutcomeFields(
  outcomes: [Outcome] = Outcome.all,
  hint: Str = "Where they are, and what they need",
) {
  <fieldset class="outcomes">
    <legend>"What did you learn?"</legend>
    for outcome in outcomes {
      <label class="outcome is-{outcome.name}">
        <input type="radio" name="outcome" value={outcome.name} required/>{outcome.label}
      </label>
    }
  </fieldset>
  <div>
    <label>
      "Note (optional)"
      <textarea name="note" rows="2" placeholder={hint}></textarea>
    </label>
  </div>
}
