// Common needs, already split into arranging and showing up. They're only a start for the form.
import ../../src/need { Task, Title }
import ../../src/sharing { Minutes }

pub table Template | label: Str       | title: Str {
  repair           | "A repair"       | "Get the furnace repaired"
  appointment      | "An appointment" | "See the doctor"
  prescriptions    | "Prescriptions"  | "Refill his prescriptions"
  groceries        | "Groceries"      | "Stock the kitchen"
  paperwork        | "Paperwork"      | "Sort out an insurance claim"
}

pub fn tasks_of(template: Template) -> List<Task> {
  steps = steps_of(template)
  List.filled_by(steps.size, id => Task { ..steps[id], id })
}

fn steps_of(template: Template) -> List<Task> {
  match template {
    :repair => [
      remote("Call around for three quotes", 45),
      remote("Book the visit", 15),
      there("Let the technician in", 120),
      remote("Pay the bill and file the warranty", 20),
    ]
    :appointment => [
      remote("Book the appointment", 20),
      remote("Write up his questions and medications", 30),
      there("Take him and sit in", 150),
      remote("Chase the results and tell the family", 30),
    ]
    :prescriptions => [
      remote("Ask the doctor's office for the refills", 20),
      remote("Check that the pharmacy has them ready", 10),
      there("Pick them up and fill his pill box", 45),
    ]
    :groceries => [
      remote("Call him and make the list", 25),
      remote("Order the delivery", 20),
      there("Put it away and clear out the fridge", 40),
    ]
    :paperwork => [
      there("Find the papers and photograph them", 30),
      remote("Fill in the forms", 60),
      there("Get his signature", 15),
      remote("Send it in and follow up", 45),
    ]
  }
}

fn remote(title: Title, minutes: Minutes) -> Task {
  Task { id: 0, title, minutes, place: :anywhere }
}

fn there(title: Title, minutes: Minutes) -> Task {
  Task { id: 0, title, minutes, place: :in_person }
}
