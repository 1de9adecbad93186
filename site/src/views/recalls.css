section { display: grid; gap: 10px }
ul { display: grid; gap: 9px; margin: 0; padding: 0; list-style: none }

.on-scooters { --tone: #3d566b }
.in-slots { --tone: #7d9bb3 }
.in-vans { --tone: #e7f0f6 }
.recalled .on-scooters { --tone: #6b3a73 }
.recalled .in-slots { --tone: var(--recalled) }

.census { display: flex; justify-content: space-between; margin: 0 }
.census dd { margin: 0; font-size: 20px; font-weight: 700; line-height: 1.1 }
.census dt { display: flex; align-items: center; gap: 5px; font-size: 12px; font-weight: 400; color: var(--dim) }

.batch { display: grid; grid-template-columns: 1fr 62px; align-items: center; gap: var(--batch-gap) 10px; margin: 0; line-height: 1.2 }
.batch.recalled { --tint: #1f2238; border-radius: 2px; background: var(--tint); box-shadow: 0 0 0 3px var(--tint) }
.batch button { grid-area: 1 / 2 / span 2 }
.name small { color: var(--dim) }
.recalled .name strong, .progress { color: var(--recalled) }
.progress { margin: 0 }
.spread { display: flex; height: 7px; overflow: hidden; border-radius: 3px }
.spread i { background: var(--tone); transition: width 0.4s }

.alert { display: grid; gap: 0; margin: 0; padding: 0 6px; font-size: 12px; font-weight: 600; border-left: 3px solid var(--fast); border-radius: 4px; color: var(--fast) }
.alert p { margin: 0 }
.overload { padding-block: 5px; line-height: 1.3 }

/* A recalled row has room for its counts and both warnings from the start, so that time can't move the
   buttons below it. Words that needed more would scroll. Its sizes are in style.css, which adds them up. */
.report { grid-column: 1 / -1; height: var(--report-height); overflow-y: auto; font-size: 12px; line-height: var(--report-line) }
