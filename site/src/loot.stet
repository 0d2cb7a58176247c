// The food in a thief's paw.
import icons { Icon }
import ./diner { Food, Side }
import ./layout { Bar }

pub table picture(food: Food) -> icons.Drawing {
  :apple     => icons.apple
  :banana    => icons.banana
  :cake      => icons.cake_slice
  :candy     => icons.candy
  :carrot    => icons.carrot
  :cookie    => icons.cookie
  :croissant => icons.croissant
  :donut     => icons.donut
  :drumstick => icons.drumstick
  :egg       => icons.egg_fried
  :fish      => icons.fish
  :grape     => icons.grape
  :ham       => icons.ham
  :milk      => icons.milk
  :nut       => icons.nut
  :pizza     => icons.pizza
  :sandwich  => icons.hamburger
}

pub view Loot(food: Food, thief: Bar, side: Side) {
  <g class="loot" transform="translate({thief.middle} {26 - thief.top()}) scale({side.sign} 1)">
    <path class="arm" d="M22 9q14 5 18-6"/>
    <circle cx="41" cy="-10" r="14"/>
    <g transform="translate(31 -20) scale(0.833)"><Icon name={picture(food)}/></g>
  </g>
}
