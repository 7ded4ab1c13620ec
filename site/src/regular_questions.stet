// Questions to start from: the household's regular ones, and then a few ideas.
import icons { Icon }
import ../../share/wording { Wording, key_of }
import ../../src/regulars { ListedRegular }

const ideas = [
  Wording { prompt: "What's for dinner?", choices: ["Pasta", "Curry", "Pizza", "Soup"] },
  Wording { prompt: "Something to drink?", choices: ["Water", "Juice", "Tea", "No thanks"] },
  Wording {
    prompt: "Are you comfortable?",
    choices: ["I'm fine", "Move me", "Too hot", "Too cold", "Something hurts"],
  },
]

pub view RegularQuestions(listed: [ListedRegular], on.pick: Wording) {
  live keys = listed.map(regular => key_of(regular.wording.prompt))

  <div class="row regulars" role="group" aria-label="Regular questions" tabindex="-1">
    for regular in listed key regular.wording.prompt {
      prompt = regular.wording.prompt
      <span class="regular">
        <button class="ghost" on.click={on.pick(regular.wording)}>
          <Icon name={icons.repeat}/>{prompt}
        </button>
        if regular.may_remove {
          <button
            class="ghost icon"
            aria-label="Stop sharing {prompt}"
            on.click={await Server.regulars.remove(prompt)}
          >
            <Icon name={icons.x}/>
          </button>
        }
      </span>
    }
    for idea in ideas if not @keys.has(key_of(idea.prompt)) key idea.prompt {
      <span class="regular">
        <button class="ghost" on.click={on.pick(idea)}>
          <Icon name={icons.lightbulb}/>{idea.prompt}
        </button>
      </span>
    }
  </div>
}
