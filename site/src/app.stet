import ./views/cover { Cover }

view Page() { <main class="light"><Cover/></main> }
