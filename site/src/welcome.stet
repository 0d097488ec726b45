// What a visitor sees: what the app is for, beside the form for signing in.
import icons { Icon }
import ./layout { app_name }
import ./moon { Moon }
import ./sign_in { SignInForm }

pub view Welcome() {
  <main class="welcome">
    <div class="sky dark">
      <Moon day={2}/>
      <h1>{app_name}</h1>
      <p>"Iftar from your neighborhood kitchen, with a place at the table for everyone."</p>
      <ul class="facts">
        <li><Icon name={icons.soup}/>"Order for your household, on any evening of Ramadan."</li>
        <li>
          <Icon name={icons.hand_heart}/>"Add a meal for a neighbor, or ask for one to be covered."
        </li>
        <li><Icon name={icons.eye_off}/>"Every bag looks the same. Only the organizer knows."</li>
      </ul>
    </div>
    <SignInForm/>
  </main>
}
