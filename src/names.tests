// She goes by a name to know who will hear an answer.
import calls { Edit }
import server/scenarios
import ./account { joined, signed_in }
import ./main { play }
import ./people { id_of }

with scenarios

test "an organizer can't take the name of someone who asks her questions" {
  play(() => {
    (_, organizer) = (joined("dad"), signed_in("admin"))
    renaming = Server.people.rename(id_of(organizer, "admin"), Edit.of("Organizer", "dad"))
    expect organizer.send(renaming) fails e and e.kind is :invalid
  })
}

test "two people can't be invited under one name" {
  play(() => {
    organizer = signed_in("admin")
    organizer.send(Server.people.invite("Jo", "jo@example.com", :ask))
    expect organizer.send(Server.people.invite("Jo", "joanna@example.com", :ask)) fails e
      and e.kind is :invalid
  })
}
