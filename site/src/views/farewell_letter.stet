// A letter that declines or withdraws, once she has accepted another offer.
import icons
import ../rules/advice
import ../rules/farewells { Farewell }
import ../rules/outbox
import ../state
import ./letter { ClosingMark, Letter }
import ./message_card { MessageCard }
import ./signing

pub view FarewellLetter(owed: Farewell) {
  <MessageCard
    class="farewell"
    to={owed.to}
    outlook={owed.parting.outlook()}
    icon={icons.door_open}
    heading={advice.farewell(owed)}
  >
    <Letter message={outbox.for_farewell(signing.signed, owed, state.today)}>
      <ClosingMark to={owed.to}/>
    </Letter>
  </MessageCard>
}
