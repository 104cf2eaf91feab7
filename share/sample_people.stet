// The accounts that come with the samples. No mail can reach their addresses.
import ./roles { Role }

pub table SamplePerson | full_name: Str  | role: Role {
  noor                 | "Noor Haddad"   | :freelancer
  tomas                | "Tomás Reyes"   | :freelancer
  ivy                  | "Ivy Chen"      | :converter
  edith                | "Edith Marlowe" | :editor
  owen                 | "Owen Pryce"    | :editor
  amara                | "Amara Okafor"  | :accessibility
}

pub fn SamplePerson.email(self) -> Text { "{@name}@press.example" }
