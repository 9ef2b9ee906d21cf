// A select that narrows a list to one territory, language or format.
import ../rules/catalog { Axis }
import ../rules/picks { Index }

pub view EntrySelect(axis: Axis, edit only: Index?) {
  <select value={edit @only}>
    <option value="">"Any"</option>
    for index, entry in axis.entries() key index { <option value={index}>{entry.name}</option> }
  </select>
}
